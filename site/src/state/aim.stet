// The shot that the player is lining up.
import ../rules/shot { Shot, least_power, most_power, nearest_angle }
import ../rules/vector { Vector }
import ./session

pub var shot = Shot { angle: 0, power: 25 }

pub fn set(chosen: Shot) { @shot = chosen }

pub fn point_at(target: Vector) {
  @shot.angle = nearest_angle((target - session.layout.white).degrees())
}

pub fn turn(degrees: F64) { @shot.angle = nearest_angle(@shot.degrees() + degrees) }
pub fn set_power(power: Int) { @shot.power = power.clamp(least_power, most_power) }
