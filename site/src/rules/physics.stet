// Plays a shot. There are no time steps: it solves for the next contact and jumps there, so no
// touch is missed and the events come out in their true order.
import ./events { Ball, Event }
import ./layout { Layout, ball_radius, pocket_reach, pockets, table_length, table_width }
import ./replay { Beat, Body, Frame, Replay }
import ./shot { Shot }
import ./vector { Vector }

// A cushion slows the whole of a ball's motion, so that it leaves at the angle it arrived at.
const speed_kept_by_cushion = 0.85

// This only makes sure that a shot ends. Real shots have a few dozen events at most.
const most_events = 500

type Contact = balls(Ball, Ball) | short_cushion(Ball) | long_cushion(Ball) | pocket(Ball)

// The earliest contact that has been found so far, and how much progress away it is.
data Soonest { delay: F64, contact: Contact? = none }

fn Soonest.consider(edit self, contact: Contact, delay: F64?) {
  if delay is some(sooner) and sooner < @delay { self = Soonest { delay: sooner, contact } }
}

pub fn play(layout: Layout, shot: Shot) -> Replay {
  claim terminates

  start = Frame {
    progress: 0.0,
    bodies: Ball.all.map(ball => Body {
      position: layout.spot(ball),
      velocity: if ball == :white { shot.velocity() } else { Vector {} },
    }),
  }

  var frame = start, beats = List<Beat>()
  for _ in 0..most_events {
    next = next_contact(frame)
    contact = next.contact else break
    frame.roll_to(frame.progress + next.delay)
    event = resolve(edit frame.bodies, contact)
    beats.push(Beat { event, frame })
  }

  Replay { start, beats }
}

fn next_contact(frame: Frame) -> Soonest {
  var soonest = Soonest { delay: 1.0 - frame.progress }
  for index, ball in Ball.all {
    Body { position, velocity, is_pocketed } = frame.body(ball)
    if is_pocketed { continue }

    for pocket in pockets {
      soonest.consider(:pocket(ball), delay_to_circle(pocket - position, velocity, pocket_reach))
    }

    soonest.consider(:short_cushion(ball), delay_to_cushion(position.x, velocity.x, table_length))
    soonest.consider(:long_cushion(ball), delay_to_cushion(position.y, velocity.y, table_width))
    for other in Ball.all[..index] {
      soonest.consider(:balls(other, ball), delay_to_ball(frame.body(ball), frame.body(other)))
    }
  }

  soonest
}

fn delay_to_ball(body: Body, other: Body) -> F64? {
  if other.is_pocketed { return none }
  delay_to_circle(other.position - body.position, body.velocity - other.velocity, 2.0 * ball_radius)
}

// When a moving point enters a circle whose center is `offset` away.
fn delay_to_circle(offset: Vector, velocity: Vector, radius: F64) -> F64? {
  closing = offset.dot(velocity)
  clearance = offset.dot(offset) - radius * radius
  discriminant = closing * closing - velocity.dot(velocity) * clearance

  // The margin keeps rounding from making two balls that have just grazed collide again.
  if closing <= 1e-6 or discriminant <= 0.0 { return none }
  max(clearance / (closing + discriminant.sqrt()), 0.0)
}

// When a ball reaches either of two facing cushions that are `span` apart.
fn delay_to_cushion(position: F64, speed: F64, span: F64) -> F64? {
  if speed == 0.0 { return none }
  limit = if speed > 0.0 { span - ball_radius } else { ball_radius }
  max((limit - position) / speed, 0.0)
}

fn resolve(edit bodies: [Body], contact: Contact) -> Event {
  match contact {
    :balls(one, other) => collide(edit bodies, one, other)
    :short_cushion(ball) => rebound(edit bodies, ball, Vector { x: 1.0 })
    :long_cushion(ball) => rebound(edit bodies, ball, Vector { y: 1.0 })
    :pocket(ball) => {
      bodies[Int(ball)] = Body { position: bodies[Int(ball)].position, is_pocketed: true }
      :pocketing(ball)
    }
  }
}

fn rebound(edit bodies: [Body], ball: Ball, normal: Vector) -> Event {
  edit body = bodies[Int(ball)]
  mirrored = body.velocity - normal * (2.0 * body.velocity.dot(normal))
  body.velocity = mirrored * speed_kept_by_cushion
  :cushion(ball)
}

// The balls trade their speeds along the line between their centers.
fn collide(edit bodies: [Body], one: Ball, other: Ball) -> Event {
  between = bodies[Int(other)].position - bodies[Int(one)].position
  normal = between / between.length()
  speed = bodies[Int(one)].velocity.dot(normal)
  other_speed = bodies[Int(other)].velocity.dot(normal)
  bodies[Int(one)].velocity += normal * (other_speed - speed)
  bodies[Int(other)].velocity += normal * (speed - other_speed)
  if speed.abs() >= other_speed.abs() { :collision(one, other) } else { :collision(other, one) }
}
