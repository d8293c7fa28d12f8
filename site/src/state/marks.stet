// Whether a clause held in a shot, as far as the player has been shown.
import ../rules/clauses { Clause, judge }
import ../rules/evidence { settled, what_is_settled_stays_settled }
import ../rules/physics
import ../rules/samples { layout_for }
import ./playback
import ./session

// This is none until the shot on show has settled the clause.
pub fn in_shot_on_show(clause: Clause) -> Bool? {
  if playback.has_ended { return clause.holds(playback.events) }
  settled(clause, playback.events[..playback.seen])
}

// In a rehearsal's first roll, only what has been shown counts.
pub fn in_rehearsal(clause: Clause, index: Size) -> Bool? {
  spec layout = layout_for(session.game.evening, session.game.table_number)
  claim if session.game.rehearsals.get(index) is some(tried) {
    if result is some(holds) {
      holds == (judge([clause], physics.play(layout, tried).events()) == :upheld)
    } else {
      playback.is_first_roll and playback.showing == :rehearsal(index)
    }
  }

  rehearsed = physics.play(session.layout, try session.game.rehearsals.get(index)).events()
  if playback.is_first_roll and playback.showing == :rehearsal(index) {
    proof what_is_settled_stays_settled(clause, rehearsed, playback.seen)
    return settled(clause, rehearsed[..playback.seen])
  }

  clause.holds(rehearsed)
}
