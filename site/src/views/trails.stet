import ../rules/events { Ball }
import ../rules/replay { Beat, Replay }

// The line that each ball has followed so far. The caller's styles give its width and dashes.
pub view Trails(replay: Replay, progress: F64) {
  for ball in Ball.all {
    corners = replay.path(ball, progress).map(at => at.svg_point())
    <polyline class={ball.name} points={corners.join(" ")}/>
  }
}

// Each event's number in the list, at the place where it happened.
pub view EventNumbers(beats: [Beat]) {
  for i, beat in beats key i {
    place = beat.place()
    <g class="event-number" transform="translate({place.x.round_to(1)} {place.y.round_to(1)})">
      <circle class="ripple" r="10"/>
      <circle r="10"/>
      <text y="4">{i + 1}</text>
    </g>
  }
}
