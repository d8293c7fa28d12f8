fn at_angles(angles: [Angle]) -> List<Shot> { angles.map(angle => Shot { angle, power: 25 }) }

test "a rehearsal bars three directions, around the circle and at any power" {
  (angle, barred) = each((378, [377, 378, 379]), (0, [0, 1, 3599]), (3599, [0, 3598, 3599]))
  power = each(10, 25, 50)
  for tried in 0..3600 {
    expect (too_near(Shot { angle: tried, power }, at_angles([angle])) == 0) == barred.has(tried)
  }
}

test "the earliest rehearsal that's too near is named, and not the nearest" {
  rehearsals = at_angles([900, 378, 379])
  expect at_angles([376, 377, 379, 380, 381]).map(shot => too_near(shot, rehearsals))
    == [none, some(1), some(1), some(2), none]
}
