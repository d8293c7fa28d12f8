// The account of the evening, which has the field and the button for starting afresh.
import widgets/dialog { Dialog }
import ../rules/banter { farewell }
import ../rules/belongings { Belonging }
import ../rules/game { Evening, Round, last_evening }
import ../rules/wording { capitalized, clause_text }
import ../state/session
import ./beginning
import ./final_button { FinalButton }
import ./invitation { Invitation }
import ./pictures { Picture }

var is_open = false
var next_evening: Evening? = none

pub fn open() {
  @next_evening = 1 + Random.below(last_evening)
  @is_open = true
}

// A win that a link replaces as the page opens isn't celebrated.
task celebrate {
  run while beginning.has_arrived and session.game.is_won()

  open()
}

action start_afresh() {
  skip if running

  number = typed_evening() else return
  if await beginning.begin(number, copy session.game) { @is_open = false }
}

// This is a function so that a claim in app.stet can tell a typed number from a link's.
fn typed_evening() -> Evening? { @next_evening }

live heading = if session.game.is_won() {
  "Everything is yours again"
} else if session.game.is_over() {
  "The sun is up"
} else {
  "The night is young"
}

pub view Goodnight() {
  <FinalButton on.press={open()}>"Say goodnight"</FinalButton>
}

pub view Reckoning() {
  if not @is_open { return }
  <Dialog class="paper light" aria-label="The evening" on.close={@is_open = false}>
    <div class="reckoning">
      <h2 tabindex="-1" autofocus>{@heading}</h2>
      <div class="things">
        for thing in Belonging.all {
          <span class.kept={not session.game.has(thing)}><Picture thing={thing}/></span>
        }
      </div>
      <p class="score">
        "{session.game.returned.size} of {Belonging.all.size} things back, "
        "after {session.game.rounds.size.with_noun("shot", "shots")} on evening {session.evening}."
      </p>
      if session.game.is_over() { <p class="farewell">"“{farewell(session.game)}”"</p> }
      <Invitation/>
      <ol class="rounds">
        for i, round in session.game.rounds key i { <RoundRow round={round}/> }
      </ol>
      <NewEvening/>
    </div>
  </Dialog>
}

view RoundRow(round: Round) {
  <li>
    <p>
      for i, clause in round.clauses key i {
        text = "{capitalized(clause_text(clause))}."
        if round.verdict == :broken(clause) { <del>{text}</del> } else { {text} }
        " "
      }
    </p>
    <strong>{round.winnings()}</strong>
  </li>
}

view NewEvening() {
  <form class="controls" on.submit={start_afresh()}>
    <label>
      "Number of the next evening" <input inputmode="numeric" value={edit @next_evening}/>
    </label>
    <small>
      "Any from 1 to {last_evening}. A friend with the same number gets the same tables."
    </small>
    <footer>
      <button type="button" on.click={@is_open = false}>"Back to the table"</button>
      <button class="primary" disabled={@next_evening is none}>"Start afresh"</button>
    </footer>
  </form>
}
