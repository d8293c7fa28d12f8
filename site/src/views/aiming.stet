// The buttons and keys that line up a shot and take it.
import widgets/shortcuts { Command }
import ../rules/shot { least_power, most_power }
import ../state/aim
import ../state/playback
import ../state/session
import ./final_button { FinalButton }

pub type CueMove = turn(degrees: F64) | power(change: Int) | shoot

pub const cue_keys: List<Command<CueMove>> = [
  Command { id: :turn(-1.0), label: "Turn left", keys: "left" },
  Command { id: :turn(1.0), label: "Turn right", keys: "right" },
  Command { id: :turn(-0.1), label: "A hair left", keys: "shift+left" },
  Command { id: :turn(0.1), label: "A hair right", keys: "shift+right" },
  Command { id: :power(1), label: "Harder", keys: "up" },
  Command { id: :power(-1), label: "Softer", keys: "down" },
  Command { id: :shoot, label: "Shoot", keys: "s" },
]

// Shift may still be down after a fine turn, so the keys that it doesn't change work with it too.
const shifted_keys: List<Command<CueMove>> =
  cue_keys.filter(it => it.id is not :turn(_)).map(it => Command { ..it, keys: "shift+{it.keys}" })

pub const heard_keys: List<Command<CueMove>> = cue_keys + shifted_keys

pub fn move_cue(move: CueMove) {
  match move {
    :turn(degrees) => aim.turn(degrees)
    :power(change) => aim.set_power(aim.shot.power + change)
    :shoot => playback.shoot()
  }
}

pub view Aiming() {
  if session.game.stage == :judged { return }
  <section id="cue-panel" class="paper light cue-panel" aria-label="The cue">
    <Direction/>
    <Power/>
    if session.game.stage is :aiming(_) {
      <div class="stroke"><FinalButton on.press={playback.shoot()}>"Shoot"</FinalButton></div>
    }
  </section>
}

view Direction() {
  <div class="setting">
    <div class="direction" role="group" aria-label="Direction">
      <button class="small" on.click={move_cue(:turn(-1.0))}>"−1°"</button>
      <button class="small" on.click={move_cue(:turn(-0.1))}>"−0.1°"</button>
      <output>"{aim.shot.degrees().to_fixed(1)}°"</output>
      <button class="small" on.click={move_cue(:turn(0.1))}>"+0.1°"</button>
      <button class="small" on.click={move_cue(:turn(1.0))}>"+1°"</button>
    </div>
    <small>"Or drag on the table, or use the arrow keys there."</small>
  </div>
}

view Power() {
  <div class="setting">
    <p class="power">
      <b>"Power"</b><span>"rolls {aim.shot.lengths().to_fixed(1)} table lengths"</span>
    </p>
    <input
      type="range"
      aria-label="Power"
      min={least_power}
      max={most_power}
      value={aim.shot.power}
      on.input={move_cue(:power(value - aim.shot.power))}
    />
    <small>"Each cushion takes 15% off the roll that’s left."</small>
  </div>
}
