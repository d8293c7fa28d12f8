// A small tick or cross for each rehearsal, which says whether a clause held in it.
import icons { Icon }
import ../rules/clauses { Clause }
import ../state/marks
import ../state/session

pub view RehearsalMarks(clause: Clause) {
  if session.game.rehearsals.is_empty() { return }
  <span class="rehearsal-marks">
    <i aria-hidden="true">"Rehearsal"</i>
    for index in 0..session.game.rehearsals.size {
      <Mark number={index + 1} holds={marks.in_rehearsal(clause, index)}/>
    }
  </span>
}

view Mark(number: Int, holds: Bool?) {
  (word, icon) = match holds {
    some(true) => ("Held", icons.check)
    some(false) => ("Failed", icons.x)
    none => ("Not settled yet", icons.ellipsis)
  }

  <span
    class="rehearsal-mark"
    class.tick={holds == true}
    class.cross={holds == false}
    role="img"
    aria-label="{word} in rehearsal {number}"
  >
    {number}<Icon name={icon}/>
  </span>
}
