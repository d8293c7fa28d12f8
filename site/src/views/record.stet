// The ordered list of the events of the shot on show, and the controls of its replay.
import icons { Icon }
import ../rules/wording { event_text }
import ../state/playback
import ./sentence { Sentence }

const slider_steps = 200.0

pub view Record() {
  <div class="controls">
    <ol class="events" aria-label="What happened" follow={playback.events.size}>
      for i, event in playback.events key i {
        if playback.is_first_roll and i >= playback.seen { continue }
        <li class.to-come={i >= playback.seen}>
          <button class="plain" disabled={playback.is_first_roll} on.click={playback.seek_event(i)}>
            <span class="position">{i + 1}</span>
            " "
            <Sentence text={event_text(event)}/>
          </button>
        </li>
      }
    </ol>
    if not playback.is_first_roll { <Transport/> }
  </div>
}

view Transport() {
  <div class="transport">
    <button class="small" on.click={playback.play_or_pause()}>
      <Icon name={if playback.is_playing { icons.pause } else { icons.play }}/>
      if playback.is_playing { "Pause" } else { "Replay" }
    </button>
    <input
      type="range"
      aria-label="Moment of the replay"
      min="0"
      max={slider_steps}
      value={(playback.progress * slider_steps).round()}
      on.input={playback.seek(value / slider_steps)}
    />
  </div>
}
