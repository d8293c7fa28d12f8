// What the slip shows once the shot has been taken.
import ../rules/game { Round }
import ../rules/wording { teeth_text }
import ../state/aim
import ../state/playback
import ../state/session
import ./aiming { take_up_cue }
import ./final_button { FinalButton }
import ./reckoning { Goodnight }
import ./record { Record }

pub view Outcome(round: Round) {
  // The marks above are for the shot on show, so the verdict stands only under the real one.
  if playback.showing == :real {
    <Verdict round={round}/>
  } else if aim.is_practicing {
    <p class="hint">"Practice changes nothing, and isn’t saved."</p>
  } else {
    <p class="hint">"This is his shot, and not the one that was judged."</p>
  }
  if playback.replay is not none { <Record/> }
  if playback.is_in_suspense { return }
  <OtherShots/>
  if session.game.is_over() {
    <Goodnight/>
  } else {
    <FinalButton on.press={session.next_table()}>"Next table"</FinalButton>
  }
}

view OtherShots() {
  <div class="other-shots">
    if playback.showing != :real {
      <button class="small" on.click={playback.show(:real)}>"Back to your shot"</button>
    }
    if playback.showing != :his and playback.his_shot is not none {
      <button class="small" on.click={playback.show(:his)}>"Watch him make it come true"</button>
    }
    if not aim.is_practicing {
      <button class="small" on.click={take_up_cue()}>"Practice"</button>
    }
  </div>
}

view Verdict(round: Round) {
  <p class="offer">
    if playback.is_in_suspense {
      <span>"At stake"</span>
      <strong>{teeth_text(round.price)}</strong>
    } else if round.verdict == :upheld {
      <span>"You told him truly"</span>
      <strong class="won">"+{teeth_text(round.winnings())}"</strong>
    } else {
      <span>"Your claim failed"</span>
      <strong class="lost">"No teeth"</strong>
    }
  </p>
}
