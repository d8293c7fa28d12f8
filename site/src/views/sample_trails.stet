// The trails of the crocodile's shots in which the claim came true. Each clause thins them out.
import ../rules/clauses { all_hold }
import ../rules/events { Ball }
import ../rules/physics
import ../rules/replay { Replay }
import ../rules/samples { Sample, sample_count }
import ../state/session

// A batch shares four shapes, and the batches appear one after another.
const batch_size = 20

pub view SampleTrails() {
  // The more trails there are, the fainter each is drawn.
  live strength = min(1.5 / F64(session.times_true + 1).pow(0.55), 0.6)

  <g
    class="sample-trails"
    stroke-opacity={@strength}
    key="{session.evening} {session.table_number}"
  >
    for start in 0..sample_count by batch_size {
      <g class="batch" style.animation-delay="{start * 5}ms">
        <Batch samples={session.samples[start..start + batch_size]}/>
      </g>
    }
  </g>
}

view Batch(samples: [Sample]) {
  live replays = samples
    .filter(sample => all_hold(session.game.clauses, sample.events))
    .map(sample => physics.play(session.layout, sample.shot))

  for ball in Ball.all {
    <path class={ball.name} d={@replays.map(replay => trail(replay, ball)).join(" ")}/>
  }
}

fn trail(replay: Replay, ball: Ball) -> Text {
  "M" + replay.path(ball, 1.0).map(at => at.svg_point()).join(" ")
}
