// He chalks the direction of each rehearsal, and the real shot has to keep clear of those.
import ./shot { Angle, Shot }

// This is 0.2°, since angles are in tenths of a degree.
const least_gap = 2

// The directions that are less than 0.2° from a rehearsal's are its own and the one on either side.
// The claims rely on this, so it shares nothing with the code below.
pub spec fn is_copy(shot: Shot, rehearsal: Shot) -> Bool {
  shot.angle == rehearsal.angle
    or shot.angle == (rehearsal.angle + 1) % 3600
    or rehearsal.angle == (shot.angle + 1) % 3600
}

// The shorter way around the circle.
fn gap_between(one: Angle, other: Angle) -> Int {
  gap = (one - other).abs()
  min(gap, 3600 - gap)
}

// The position of the earliest rehearsal that's too near this shot.
pub fn too_near(shot: Shot, rehearsals: [Shot]) -> Size? {
  claim (result is none) == every rehearsal in rehearsals { not is_copy(shot, rehearsal) }
  claim if result is some(at) {
    at < rehearsals.size
      and is_copy(shot, rehearsals[at])
      and every earlier in 0..at { not is_copy(shot, rehearsals[earlier]) }
  }

  rehearsals.find_where(rehearsal => gap_between(shot.angle, rehearsal.angle) < least_gap)
}
