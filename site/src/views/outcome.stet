// What the slip shows once the shot has been taken.
import ../rules/game { Round }
import ../rules/wording { teeth_text }
import ../state/playback
import ../state/session
import ./final_button { FinalButton }
import ./reckoning { Goodnight }
import ./record { Record }

pub view Outcome(round: Round) {
  <p class="offer">
    if playback.is_in_suspense {
      <span>"At stake"</span>
      <strong>{teeth_text(round.price)}</strong>
    } else if round.verdict == :upheld {
      <span>"You told him truly"</span>
      <strong class="won">"+{teeth_text(round.winnings())}"</strong>
    } else {
      <span>"Your claim failed"</span>
      <strong class="lost">"No teeth"</strong>
    }
  </p>
  <Record/>
  if playback.is_in_suspense { return }
  if session.game.is_over() {
    <Goodnight/>
  } else {
    <FinalButton on.press={session.next_table()}>"Next table"</FinalButton>
  }
}
