// The buttons and keys that line up a shot and take it.
import widgets/shortcuts { Command }
import ../rules/shot { least_power, most_power }
import ../rules/vector { Vector }
import ../state/aim
import ../state/playback
import ../state/session
import ../state/strokes
import ./final_button { FinalButton }
import ./rehearsals { RehearsalList }

pub type CueMove = turn(degrees: F64) | power(change: Int) | rehearse | shoot

pub const cue_keys: List<Command<CueMove>> = [
  Command { id: :turn(-1.0), label: "Turn left", keys: "left" },
  Command { id: :turn(1.0), label: "Turn right", keys: "right" },
  Command { id: :turn(-0.1), label: "A hair left", keys: "shift+left" },
  Command { id: :turn(0.1), label: "A hair right", keys: "shift+right" },
  Command { id: :power(1), label: "Harder", keys: "up" },
  Command { id: :power(-1), label: "Softer", keys: "down" },
  Command { id: :rehearse, label: "Rehearse", keys: "r" },
  Command { id: :shoot, label: "Shoot", keys: "s" },
]

// Shift may still be down after a fine turn, so the keys that it doesn't change work with it too.
const shifted_keys: List<Command<CueMove>> =
  cue_keys.filter(it => it.id is not :turn(_)).map(it => Command { ..it, keys: "shift+{it.keys}" })

pub const heard_keys: List<Command<CueMove>> = cue_keys + shifted_keys

// Any change of aim clears away the shot that's on show.
pub fn move_cue(move: CueMove) {
  if not aim.can_change { return }
  if move is :turn(_) | :power(_) { playback.line_up() }
  match move {
    :turn(degrees) => aim.turn(degrees)
    :power(change) => aim.set_power(aim.shot.power + change)
    :rehearse => strokes.rehearse()
    :shoot => if aim.is_practicing { strokes.practice() } else { strokes.shoot() }
  }
}

pub fn point_cue(target: Vector) {
  if not aim.can_change { return }
  playback.line_up()
  aim.point_at(target)
}

// On a phone, the cue's controls may have scrolled away behind the table.
pub fn focus_cue() {
  Window.focus("billiards")
  Window.scroll_into_view("cue-panel")
}

// Clears away the shot on show, so that the player can line up another.
pub fn take_up_cue() {
  playback.line_up()
  focus_cue()
}

pub view Aiming() {
  if not aim.has_cue { return }
  <fieldset
    id="cue-panel"
    class="paper light cue-panel"
    aria-label="The cue"
    disabled={not aim.can_change}
  >
    <Direction/>
    <Power/>
    <div class="stroke">
      match session.game.stage {
        :bargaining => <Rehearse/>
        :aiming(_) => <Shoot/>
        :judged => <FinalButton on.press={strokes.practice()}>"Practice shot"</FinalButton>
      }
    </div>
    if not aim.is_practicing { <RehearsalList/> }
  </fieldset>
}

// The button is disabled or removed while the balls roll, and would lose the focus.
fn strike(move: CueMove) {
  move_cue(move)
  Window.focus("billiards")
  if move == :shoot { Window.scroll_into_view("slip") }
}

view Rehearse() {
  <FinalButton disabled={not strokes.can_rehearse} on.press={strike(:rehearse)}>
    "Rehearse"
  </FinalButton>
  <small class="left">
    "{session.game.rehearsals_left().with_noun("rehearsal", "rehearsals")} left"
  </small>
}

view Shoot() {
  <FinalButton disabled={not strokes.can_shoot} on.press={strike(:shoot)}>"Shoot"</FinalButton>
  <small class="barred" role="status">
    if strokes.barred_by is some(index) { "Too near rehearsal {index + 1}" }
  </small>
}

view Direction() {
  <div class="setting">
    <div class="direction" role="group" aria-label="Direction">
      <button class="small" on.click={move_cue(:turn(-1.0))}>"−1°"</button>
      <button class="small" on.click={move_cue(:turn(-0.1))}>"−0.1°"</button>
      <output>"{aim.shot.degrees().to_fixed(1)}°"</output>
      <button class="small" on.click={move_cue(:turn(0.1))}>"+0.1°"</button>
      <button class="small" on.click={move_cue(:turn(1.0))}>"+1°"</button>
    </div>
    <small>"Or drag on the table, or use the arrow keys there."</small>
  </div>
}

view Power() {
  <div class="setting">
    <p class="power">
      <b>"Power"</b><span>"rolls {aim.shot.lengths().to_fixed(1)} table lengths"</span>
    </p>
    <input
      type="range"
      aria-label="Power"
      min={least_power}
      max={most_power}
      value={aim.shot.power}
      on.input={move_cue(:power(value - aim.shot.power))}
    />
    <small>"Each cushion takes 15% off the roll that’s left."</small>
  </div>
}
