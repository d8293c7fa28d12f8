// The click, thud and gulp of the table.
import browser
import storage
import ../rules/events { Event }

live saved = storage.slot("sound", true)

pub live is_on = @saved.value

// A browser allows sound only after a click or a key press, so this is made for the first event.
var audio: AudioContext? = none

pub fn toggle() { @saved.set(not @is_on) }

pub fn play(event: Event) {
  claim if not old @is_on { knock never called }

  if not @is_on { return }
  match event {
    :collision(_, _) => knock(2100.0, 0.05)
    :cushion(_) => knock(170.0, 0.1)
    :pocketing(_) => knock(330.0, 0.4)
  }
}

// A note that falls in pitch as it dies away.
fn knock(frequency: F64, seconds: F64) {
  if @audio is none and window.supports("AudioContext") { @audio = AudioContext() }
  context = @audio else return
  now = context.current_time
  tone = OscillatorNode(context, type: :triangle)
  tone.frequency.set_value_at_time(frequency, now)
  tone.frequency.exponential_ramp_to_value_at_time(frequency / 3.0, now + seconds)
  volume = GainNode(context)
  volume.gain.set_value_at_time(0.25, now)
  volume.gain.exponential_ramp_to_value_at_time(0.001, now + seconds)
  tone.connect(volume)
  volume.connect(context.destination)
  tone.start(now)
  tone.stop(now + seconds)
}
