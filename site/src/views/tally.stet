// How far the evening has got, and how many teeth the player has to spend.
import ../rules/wording { teeth_text }
import ../state/playback
import ../state/session

// A shot is paid for as it's struck, but the player shouldn't learn that until the balls stop.
live teeth = if playback.is_in_suspense {
  session.game.teeth_without_winnings()
} else {
  session.game.teeth
}

pub view Tally() {
  <p class="tally">
    <span>"Table {session.table_number} of {session.game.table_count()}"</span>
    <strong>
      <svg viewBox="0 0 12 20" width="12" aria-hidden="true">
        <path d="M1 2 Q6 -1 11 2 Q12 13 4 20 Q4 10 1 2" fill="#f7eed8"/>
      </svg>
      {teeth_text(@teeth)}
    </strong>
  </p>
}
