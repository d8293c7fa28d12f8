import codec
import sha256
import ./game { last_evening }
import ./vector { Vector }

test "a table always has the same samples, and the next table has others" {
  expect samples_for(7, 1) == samples_for(7, 1)
  expect samples_for(7, 1) != samples_for(7, 2)
  expect layout_for(7, 1) != layout_for(8, 1)
}

test "the samples are played on the player's table" {
  layout = layout_for(7, 3)
  for sample in samples_for(7, 3) {
    expect physics.play(layout, sample.shot).events() == sample.events
  }
}

test "he goes for every ball, and uses every power" {
  samples = samples_for(7, 1)
  expect Set.of(samples.map(sample => sample.shot.power)).size == 41
  for ball in [Ball.red, Ball.blue, Ball.green] {
    expect samples.count(sample => sample.events.first() == :collision(:white, ball)) > 50
  }
}

// The proofs suppose that `layout_for` returns, so this tries every table that there is.
test "each table of each evening is its own, with the balls clear of the cushions and each other" {
  var seen = Set<Text>()
  for evening in 1..=last_evening {
    for table_number in 1..=10 {
      layout = layout_for(evening, table_number)
      spots = Ball.all.map(ball => layout.spot(ball))
      for index, spot in spots {
        expect 55.0 <= spot.x <= 745.0 and 55.0 <= spot.y <= 345.0
        expect spots[..index].all(other => (other - spot).length() >= 110.0)
      }

      seen.add("{layout.white.x} {layout.white.y}")
    }
  }

  expect seen.size == 99990
}

test "three in four of his shots go at a ball, and the rest go anywhere" {
  evening = each(2, 500, last_evening)
  table_number = each(1..=10)
  layout = layout_for(evening, table_number)
  var astray = List<Shot>(), passes = Map<(Ball, Bool), Int>()
  for sample in samples_for(evening, table_number) {
    heading = Vector.toward(sample.shot.degrees())
    var is_astray = true
    for ball in [Ball.red, Ball.blue, Ball.green] {
      line = layout.spot(ball) - layout.white
      to_the_side = line.x * heading.y - line.y * heading.x
      if line.dot(heading) < 0.0 or to_the_side.abs() > 33.0 { continue }
      is_astray = false
      if to_the_side.abs() > 16.0 { passes.get_or_insert((ball, to_the_side > 0.0), 0) += 1 }
    }

    if is_astray { astray.push(sample.shot) }
  }

  // About 100 go anywhere, and up to three in ten of those happen to point at a ball.
  expect 40 <= astray.size <= 140
  expect Set.of(astray.map(shot => shot.angle / 900)).size == 4

  // Each edge of each ball gets about 25.
  expect passes.size == 6 and passes.all((_, count) => count >= 5)
}

// A save holds the evening's number and the shots, but not the tables. So if this fails, the change
// gives a friend other tables, and replays a saved shot in a way that may not match its verdict.
test "the tables and his shots are the ones that saved games were played on" {
  expect fingerprint(1, 1) == "644eb40e001c"
  expect fingerprint(2, 8) == "bb7c2286f8e7"
  expect fingerprint(9999, 10) == "500493e7ba25"
}

fn fingerprint(evening: Int, table_number: Int) -> Text {
  layout = layout_for(evening, table_number)
  var text = Ball.all.map(ball => layout.spot(ball).svg_point()).join(" ")
  for sample in samples_for(evening, table_number) {
    text.add("\n{sample.shot.angle} {sample.shot.power}")
    for event in sample.events {
      text.add(match event {
        :collision(striker, struck) => " {striker.name}>{struck.name}"
        :cushion(ball) => " {ball.name}|"
        :pocketing(ball) => " {ball.name}."
      })
    }
  }

  codec.hex(sha256.sha256(text)[..6])
}
