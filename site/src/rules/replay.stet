// The record of a shot. The drawing and the judge both read it, so they can't tell two stories.
//
// Its clock is "progress", which is 0 at the stroke and 1 when the balls stop. The cloth slows
// every ball in proportion to its speed, so by that clock each one rolls at a steady pace between
// events.
import ./events { Ball, Event }
import ./vector { Vector }

pub data Body { position: Vector, velocity: Vector = Vector {}, is_pocketed: Bool = false }

// Every ball at one moment, in the order of `Ball.all`.
pub data Frame { progress: F64, bodies: List<Body> }

pub fn Frame.body(self, ball: Ball) -> Body { @bodies[Int(ball)] }

pub fn Frame.roll_to(edit self, progress: F64) {
  elapsed = progress - @progress
  for edit body in @bodies { body.position += body.velocity * elapsed }
  @progress = progress
}

// An event, and the table just after it.
pub data Beat { event: Event, frame: Frame }

pub fn Beat.place(self) -> Vector {
  match @event {
    :collision(one, other) => (@frame.body(one).position + @frame.body(other).position) / 2.0
    :cushion(ball) | :pocketing(ball) => @frame.body(ball).position
  }
}

pub data Replay { start: Frame, beats: List<Beat> }

pub fn Replay.events(self) -> List<Event> {
  // The judge is given every event that the replay shows, in its order.
  claim result.size == @beats.size and every at, beat in @beats { result[at] == beat.event }

  @beats.map(beat => beat.event)
}

// How many events have happened by this moment.
pub fn Replay.count_by(self, progress: F64) -> Size {
  @beats.count(beat => beat.frame.progress <= progress)
}

// The moment that's `extra` after the first `count` events, or just short of the next if that's
// sooner.
pub fn Replay.just_after(self, count: Size, extra: F64) -> F64 {
  last = @beats.get(count - 1) else return 1.0
  next = @beats.get(count)?.frame.progress else 1.0
  last.frame.progress + min(extra, 0.95 * (next - last.frame.progress))
}

pub fn Replay.frame_at(self, progress: F64) -> Frame {
  seen = @count_by(progress)
  var frame = if seen == 0 { @start } else { @beats[seen - 1].frame }
  frame.roll_to(progress)
  frame
}

pub fn Replay.is_rolling_at(self, progress: F64) -> Bool {
  progress < 1.0 and @frame_at(progress).bodies.any(body => body.velocity.length() > 0.0)
}

// The corners of the line that a ball has followed by this moment.
pub fn Replay.path(self, ball: Ball, progress: F64) -> List<Vector> {
  var corners: List<Vector> = [@start.body(ball).position]
  for beat in @beats[..@count_by(progress)] {
    if beat.event.involves(ball) { corners.push(beat.frame.body(ball).position) }
  }

  corners.push(@frame_at(progress).body(ball).position)
  corners
}
