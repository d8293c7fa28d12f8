// The clauses of the claim. They can be removed while bargaining. Until the real shot they show
// how each rehearsal went, and from then on they are marked as the shot on show rolls.
import icons { Icon }
import ../rules/clauses { Clause }
import ../rules/evidence { explain, explain_so_far }
import ../rules/wording { clause_text }
import ../state/marks
import ../state/playback
import ../state/session
import ./rehearsal_marks { RehearsalMarks }
import ./sentence { Sentence }

live is_judging = session.game.stage == :judged and playback.replay is not none

pub view ClauseList() {
  <ol class="clauses">
    for clause in session.game.clauses key clause_text(clause) { <ClauseRow clause={clause}/> }
  </ol>
}

fn explanation_for(clause: Clause) -> Text {
  if playback.has_ended {
    explain(clause, playback.events)
  } else {
    explain_so_far(clause, playback.events[..playback.seen])
  }
}

view ClauseRow(clause: Clause) {
  live mark = if @is_judging { marks.in_shot_on_show(clause) } else { none }

  <li class.held={@mark == true} class.failed={@mark == false}>
    <p>
      <Sentence text={clause_text(clause)}/>
      if @is_judging {
        <small>{explanation_for(clause)}</small>
      }
      if session.game.stage != :judged { <RehearsalMarks clause={clause}/> }
    </p>
    if @mark is some(holds) {
      <span class="mark" role="img" aria-label={if holds { "True" } else { "False" }}>
        <Icon name={if holds { icons.check } else { icons.x }}/>
      </span>
    }
    if session.game.stage == :bargaining {
      <button
        class="ghost icon small"
        aria-label="Remove: {clause_text(clause)}"
        on.click={session.remove_clause(clause)}
      >
        <Icon name={icons.x}/>
      </button>
    }
  </li>
}
