// The table, and where the balls stand on it before a shot.
import random { Rng }
import ./events { Ball }
import ./vector { Vector }

pub const table_length = 800.0
pub const table_width = 400.0
pub const ball_radius = 16.0

// A ball drops once its center is this close to a pocket's.
pub const pocket_reach = 33.0

pub const pockets: List<Vector> = [
  Vector { x: 3.0, y: 3.0 },
  Vector { x: table_length / 2.0, y: -8.0 },
  Vector { x: table_length - 3.0, y: 3.0 },
  Vector { x: 3.0, y: table_width - 3.0 },
  Vector { x: table_length / 2.0, y: table_width + 8.0 },
  Vector { x: table_length - 3.0, y: table_width - 3.0 },
]

pub fn nearest_pocket(at: Vector) -> Vector {
  pockets.min_by(pocket => (pocket - at).length()) else panic("a table has pockets")
}

const gap_to_cushions = 55.0
const gap_between_balls = 110.0

pub data Layout { white: Vector, red: Vector, blue: Vector, green: Vector }

pub fn Layout.spot(self, ball: Ball) -> Vector {
  match ball {
    :white => @white
    :red => @red
    :blue => @blue
    :green => @green
  }
}

pub fn Layout.scattered(edit rng: Rng) -> Layout {
  var spots = List<Vector>()
  while spots.size < 4 {
    spot = Vector {
      x: gap_to_cushions + rng.float() * (table_length - 2.0 * gap_to_cushions),
      y: gap_to_cushions + rng.float() * (table_width - 2.0 * gap_to_cushions),
    }

    if spots.all(other => (other - spot).length() >= gap_between_balls) { spots.push(spot) }
  }

  Layout { white: spots[0], red: spots[1], blue: spots[2], green: spots[3] }
}
