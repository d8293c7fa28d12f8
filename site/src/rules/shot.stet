import json { Json }
import ./layout { table_length }
import ./vector { Vector }

// Even the softest shot rolls a table's length, since a tap would be too easy to foretell.
pub const least_power = 10
pub const most_power = 50

// Tenths of a degree, clockwise from the right.
pub type Angle = Int where 0 <= it < 3600

// How far white would roll if nothing were in its way, in tenths of the table's length.
pub type Power = Int where least_power <= it <= most_power

pub data Shot { angle: Angle, power: Power }
Shot is Json

pub fn nearest_angle(degrees: F64) -> Angle {
  (degrees * 10.0).round().to_int_clamped().floor_mod(3600)
}

pub fn Shot.degrees(self) -> F64 { F64(@angle) / 10.0 }
pub fn Shot.lengths(self) -> F64 { F64(@power) / 10.0 }
pub fn Shot.velocity(self) -> Vector { Vector.toward(@degrees()) * (@lengths() * table_length) }
