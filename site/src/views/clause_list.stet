// The clauses of the claim. They can be removed while bargaining, and are marked as the shot rolls.
import icons { Icon }
import ../rules/clauses { Clause }
import ../rules/evidence { explain, explain_so_far, settled }
import ../rules/wording { clause_text }
import ../state/playback
import ../state/session
import ./sentence { Sentence }

pub view ClauseList() {
  <ol class="clauses">
    for clause in session.game.clauses key clause_text(clause) { <ClauseRow clause={clause}/> }
  </ol>
}

fn mark_for(clause: Clause) -> Bool? {
  if playback.replay is none { return none }
  if playback.progress == 1.0 {
    clause.holds(playback.events)
  } else {
    settled(clause, playback.events[..playback.seen])
  }
}

fn explanation_for(clause: Clause) -> Text {
  if playback.progress == 1.0 {
    explain(clause, playback.events)
  } else {
    explain_so_far(clause, playback.events[..playback.seen])
  }
}

view ClauseRow(clause: Clause) {
  live mark = mark_for(clause)

  <li class.held={@mark == true} class.failed={@mark == false}>
    <p>
      <Sentence text={clause_text(clause)}/>
      if playback.replay is not none {
        <small>{explanation_for(clause)}</small>
      }
    </p>
    if @mark is some(holds) {
      <span class="mark" role="img" aria-label={if holds { "True" } else { "False" }}>
        <Icon name={if holds { icons.check } else { icons.x }}/>
      </span>
    }
    if session.game.stage == :bargaining {
      <button
        class="ghost icon small"
        aria-label="Remove: {clause_text(clause)}"
        on.click={session.remove_clause(clause)}
      >
        <Icon name={icons.x}/>
      </button>
    }
  </li>
}
