// The slip of paper that the claim is written on, with the controls for the present stage.
import ../rules/samples { sample_count }
import ../rules/wording { teeth_text }
import ../state/aim
import ../state/playback
import ../state/session
import ./aiming { focus_cue }
import ./clause_list { ClauseList }
import ./composer { Composer }
import ./final_button { FinalButton }
import ./outcome { Outcome }
import ./reckoning { Goodnight }

pub view Slip() {
  <section id="slip" class="paper light slip" aria-label="Your claim" tabindex="-1">
    <h2>
      if aim.is_practicing {
        "In practice…"
      } else if playback.showing == :his {
        "On one of his shots…"
      } else {
        "On my next shot…"
      }
    </h2>
    <ClauseList/>
    match session.game.stage {
      :bargaining => if session.game.is_over() { <Goodnight/> } else { <Bargaining/> }
      :aiming(price) => <p class="offer">
        <span>"Agreed, if it all comes true"</span><strong>{teeth_text(price)}</strong>
      </p>
      :judged => if session.game.round() is some(round) { <Outcome round={round}/> }
    }
  </section>
}

view Bargaining() {
  if session.game.clauses.is_empty() {
    <p class="hint">
      "Add up to {session.game.clause_limit()} clauses. Every one has to come true."
    </p>
  }
  if session.game.has_room() {
    <Composer/>
  } else {
    <p class="hint">"The slip is full. Remove a clause to try another."</p>
  }
  <p class="offer">
    <span>"True in {session.times_true} of his {sample_count} shots"</span>
    <strong key={session.offer}>{teeth_text(session.offer)}</strong>
  </p>
  <FinalButton disabled={session.offer == 0 or playback.is_first_roll} on.press={shake()}>
    "Shake on it"
  </FinalButton>
}

fn shake() {
  session.shake()
  focus_cue()
}
