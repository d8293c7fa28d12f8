test "a table always has the same samples, and the next table has others" {
  expect samples_for(7, 1) == samples_for(7, 1)
  expect samples_for(7, 1) != samples_for(7, 2)
  expect layout_for(7, 1) != layout_for(8, 1)
}

test "the samples are played on the player's table" {
  layout = layout_for(7, 3)
  for sample in samples_for(7, 3) {
    expect physics.play(layout, sample.shot).events() == sample.events
  }
}

test "he goes for every ball, and uses every power" {
  samples = samples_for(7, 1)
  expect Set.of(samples.map(sample => sample.shot.power)).size == 41
  for ball in [Ball.red, Ball.blue, Ball.green] {
    expect samples.count(sample => sample.events.first() == :collision(:white, ball)) > 50
  }
}
