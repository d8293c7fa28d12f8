// The shot that the player is lining up, and when they have the cue to do that.
import ../rules/shot { Shot, least_power, most_power, nearest_angle }
import ../rules/vector { Vector }
import ./playback
import ./session

pub var shot = Shot { angle: 0, power: 25 }

// After the real shot the cue is put away, until the player asks to practice.
pub live is_practicing = session.game.stage == :judged and playback.showing is :cue | :practice(_)
pub live has_cue = session.game.stage != :judged or @is_practicing
pub live can_change = @has_cue and not playback.is_first_roll

pub fn set(chosen: Shot) { @shot = chosen }

pub fn point_at(target: Vector) {
  @shot.angle = nearest_angle((target - session.layout.white).degrees())
}

pub fn turn(degrees: F64) { @shot.angle = nearest_angle(@shot.degrees() + degrees) }
pub fn set_power(power: Int) { @shot.power = power.clamp(least_power, most_power) }
