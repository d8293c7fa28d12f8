// This table's rehearsals, and the record of the one on show.
import ../rules/wording { shot_text }
import ../state/playback
import ../state/session
import ../state/strokes
import ./aiming { take_up_cue }
import ./record { Record }

pub view RehearsalList() {
  if session.game.rehearsals.is_empty() { return }
  <ol class="rehearsals" aria-label="Your rehearsals">
    for index, shot in session.game.rehearsals key index {
      <li>
        <button
          class="small"
          aria-label="Replay rehearsal {index + 1}: {shot_text(shot)}"
          aria-pressed={playback.showing == :rehearsal(index)}
          on.click={strokes.repeat_rehearsal(index)}
        >
          <b>{index + 1}</b>" {shot_text(shot)}"
        </button>
      </li>
    }
  </ol>

  // On a phone, what he says of this may have scrolled away.
  <small class="reminder">
    "He chalks each direction. The real shot must be at least 0.2° from them all."
  </small>
}

pub view RehearsalRecord() {
  :rehearsal(index) = playback.showing else return

  <section class="paper light rehearsal-record" aria-labelledby="rehearsal-heading">
    <header>
      <h2 id="rehearsal-heading">"In rehearsal {index + 1}…"</h2>
      <button class="small" disabled={playback.is_first_roll} on.click={take_up_cue()}>
        "Back to aiming"
      </button>
    </header>
    <Record/>
  </section>
}
