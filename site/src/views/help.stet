import icons { Icon }
import widgets/dialog { Dialog }
import widgets/shortcuts
import ../rules/samples { sample_count }
import ./aiming { cue_keys }

pub view Help() {
  var is_open = false

  <button class="ghost small" on.click={@is_open = true}>
    <Icon name={icons.book_open}/>"How to play"
  </button>
  if @is_open {
    <Dialog class="paper light" aria-label="The rules" on.close={@is_open = false}>
      <div class="help">
        <h2 tabindex="-1" autofocus>"A crocodile has your things"</h2>
        <Steps/>
        <h3>"The small print"</h3>
        <SmallPrint/>
        <details>
          <summary>"Keys for aiming, while the table has the focus"</summary>
          <shortcuts.Sheet commands={cue_keys}/>
        </details>
        <button class="primary" on.click={@is_open = false}>"Understood"</button>
      </div>
    </Dialog>
  }
}

view Steps() {
  <ol>
    <li><b>"Tell him"</b> " what your next shot will do, a clause at a time."</li>
    <li>
      <b>"Bargain."</b>
      " He has tried {sample_count} random shots on this table. Each one that fits your claim "
      "lights a scale and leaves its trails on the cloth. The fewer there are, the more he pays."
    </li>
    <li>
      <b>"Rehearse,"</b>
      " up to three times a table, before the handshake. Each clause shows whether it held in "
      "each rehearsal."
    </li>
    <li>
      <b>"Shake on it,"</b>
      " and shoot, once. He chalks each direction that you rehearsed, and the real shot must be "
      "at least 0.2° from all of them, whatever its power."
    </li>
    <li><b>"Practice"</b> " after the verdict, as often as you like. It changes nothing."</li>
    <li><b>"Buy back"</b> " all six of your things before the tables run out."</li>
  </ol>
}

view SmallPrint() {
  <ul>
    <li>"Only the order of the touches, cushions and pocketings counts."</li>
    <li>"“A before B” needs A to happen. B may come later or never, but a tie fails."</li>
    <li>"“Two cushions” means at least two, and the same one may count twice."</li>
    <li>"Two balls touch whichever of them ran into the other."</li>
    <li>
      "He remembers the shots that he has paid for this evening. If one of them would have made "
      "your whole claim true, he offers nothing, however you word it. Another clause can set "
      "your claim apart."
    </li>
    <li>
      "A rehearsal pays nothing and changes no offer, and unused ones don’t carry over. To replay "
      "one for nothing, pick it from the list or repeat its direction and power."
    </li>
    <li>"The spectacles and the compass are no help until the handshake."</li>
    <li>"There are no fouls. You may pocket white, and even say so."</li>
    <li>
      "To give a friend the same tables, open the evening’s account with the “Evening” button, and "
      "press “Copy a link”. It carries only the evening’s number."
    </li>
    <li>
      "A link or “Start afresh” asks before it replaces an evening that’s under way. Yours still "
      "is after the last table, for as long as you can afford anything that he has."
    </li>
  </ul>
}
