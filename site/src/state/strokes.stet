// The three ways to strike the white ball, and when each is allowed.
import ../rules/chalk { too_near }
import ./aim
import ./clearing
import ./playback { Showing }
import ./session

// A repeat only replays a rehearsal, so it's allowed even when none is left.
pub live can_rehearse = aim.can_change
  and session.game.stage == :bargaining
  and (session.game.rehearsals_left() > 0 or session.game.rehearsals.has(aim.shot))

// The earliest rehearsal that the cue is too near for the real shot.
pub live barred_by = too_near(aim.shot, session.game.rehearsals)
pub live can_shoot = session.game.stage is :aiming(_) and @barred_by is none

pub fn rehearse() {
  if not @can_rehearse { return }
  if session.game.rehearsals.find(aim.shot) is some(index) { return repeat_rehearsal(index) }
  if session.rehearse(aim.shot) { show_move(:rehearsal(session.game.rehearsals.size - 1)) }
}

pub fn repeat_rehearsal(index: Size) {
  aim.set(session.game.rehearsals[index])
  playback.show(:rehearsal(index))
}

pub fn shoot() {
  if @can_shoot and session.shoot(aim.shot) { show_move(:real) }
}

pub fn practice() {
  // Every move reads and writes the save, so this makes none.
  claim never uses Storage

  if aim.is_practicing { playback.show(:practice(aim.shot)) }
}

fn show_move(struck: Showing) {
  clearing.skip_this_move()
  playback.show_first_roll(struck)
}
