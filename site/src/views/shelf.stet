// The player's belongings, each with a button that buys it back.
import ../rules/belongings { Belonging }
import ../rules/wording { teeth_text }
import ../state/playback
import ../state/session
import ./pictures { Picture }

pub view Shelf() {
  <ul class="shelf" aria-label="Your belongings" tabindex="-1">
    for thing in Belonging.all {
      <li class.returned={session.game.has(thing)}>
        <Picture thing={thing}/>
        <b>{thing.label}</b>
        <small>{thing.benefit}</small>
        if session.game.has(thing) {
          <span class="tag">"Yours again"</span>
        } else {
          <button
            class="plain tag"
            disabled={playback.is_in_suspense or not session.game.can_buy(thing)}
            on.click={session.buy(thing)}
          >
            <span class="sr-only">"{thing.label}: "</span>
            "Pay {teeth_text(thing.ransom)}"
          </button>
        }
      </li>
    }
  </ul>
}
