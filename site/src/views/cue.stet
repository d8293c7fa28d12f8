// The cue, and the dotted lines that show how a shot would begin.
import ../rules/events { Ball }
import ../rules/layout { ball_radius }
import ../rules/physics
import ../state/aim
import ../state/session
import ./trails { Trails }

// The lines run on about this far after the last event that they show.
const stub_length = 90.0

pub view Guide(events_shown: Size) {
  live preview = physics.play(session.layout, aim.shot)
  live horizon = @preview.just_after(events_shown, stub_length / aim.shot.velocity().length())

  <g class="guide">
    <Trails replay={@preview} progress={@horizon}/>
    for i, beat in @preview.beats key i {
      if i >= events_shown { continue }
      <g class="foreseen">
        for ball in Ball.all.filter(it => beat.event.involves(it)) {
          at = beat.frame.body(ball).position
          <circle class="ghost-ball {ball.name}" cx={at.x} cy={at.y} r={ball_radius}/>
        }
      </g>
    }
  </g>
}

// A ray for each of his shots in which the claim came true. A longer ray was a harder shot.
pub view Bearings() {
  <g transform="translate({session.layout.white.svg_point()})">
    for i, sample in session.true_samples key i {
      <path
        class="bearing"
        d="M26 0 h{2 * sample.shot.power}"
        transform="rotate({sample.shot.degrees()})"
      />
    }
  </g>
}

pub view Cue() {
  live white = session.layout.white
  live draw_back = ball_radius + F64(aim.shot.power)

  <g
    class="cue"
    transform="translate({@white.x} {@white.y}) rotate({aim.shot.degrees()}) translate({-@draw_back} 0)"
  >
    <path d="M-4 -3 L-340 -6.5 v13 L-4 3 z" fill="#e5c48b" stroke="#0005"/>
    <path d="M-215 -5.2 L-340 -6.5 q-6 6.5 0 13 L-215 5.2 z" fill="#2a1710"/>
    <path d="M-215 -5.2 h-5 v10.4 h5 z M-4 -3 h-10 v6 h10 z" fill="#fbf6e9"/>
    <path d="M-4 -3 q7 3 0 6 z" fill="#6fb4d8"/>
  </g>
}
