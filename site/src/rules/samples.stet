// Each table of an evening, and the random shots that the crocodile tries on it. They depend only
// on the evening and the table's number, and never on what the player claims.
import random { Rng }
import ./events { Ball, Event }
import ./layout { Layout, ball_radius }
import ./physics
import ./shot { Shot, least_power, most_power, nearest_angle }

pub const sample_count = 400

pub data Sample { shot: Shot, events: List<Event> }

pub fn layout_for(evening: Int, table_number: Int) -> Layout {
  var rng = random.stream(evening, 2 * table_number)
  Layout.scattered(edit rng)
}

pub fn samples_for(evening: Int, table_number: Int) -> List<Sample> {
  claim result.size == sample_count

  // Each sample tells what its own shot does on the player's table.
  claim every sample in result {
    sample.events == physics.play(layout_for(evening, table_number), sample.shot).events()
  }

  layout = layout_for(evening, table_number)
  var rng = random.stream(evening, 2 * table_number + 1), samples = List<Sample>()
  for _ in 0..sample_count {
    shot = random_shot(layout, edit rng)
    samples.push(Sample { shot, events: physics.play(layout, shot).events() })
  }

  samples
}

// Three shots in four go at some part of some ball. If he always shot blindly, he'd pay a fortune
// to anyone who could hit a ball at all.
fn random_shot(layout: Layout, edit rng: Rng) -> Shot {
  target = Ball.all[rng.below(Ball.all.size)]
  degrees = if target == :white {
    rng.float() * 360.0
  } else {
    line = layout.spot(target) - layout.white
    widest = (2.0 * ball_radius / line.length()).asin().to_degrees()
    line.degrees() + (2.0 * rng.float() - 1.0) * widest
  }

  Shot {
    angle: nearest_angle(degrees),
    power: least_power + rng.below(most_power - least_power + 1),
  }
}
