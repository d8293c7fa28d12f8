import ../rules/events { Ball }
import ../rules/replay { Replay }

// The line that each ball has followed so far. The caller's styles give its width and dashes.
pub view Trails(replay: Replay, progress: F64) {
  for ball in Ball.all {
    corners = replay.path(ball, progress).map(at => "{at.x.round_to(1)},{at.y.round_to(1)}")
    <polyline class={ball.name} points={corners.join(" ")}/>
  }
}
