import random
import ./clauses { Clause, Feat }

// White, red and blue are in a line, and green is out of the way.
const lined_up = Layout {
  white: Vector { x: 100.0, y: 100.0 },
  red: Vector { x: 300.0, y: 100.0 },
  blue: Vector { x: 500.0, y: 100.0 },
  green: Vector { x: 600.0, y: 300.0 },
}

test "a full hit passes all of its speed down the line" {
  replay = play(lined_up, Shot { angle: 0, power: 10 })
  expect replay.events() == [:collision(:white, :red), :collision(:red, :blue), :cushion(:blue)]

  // Of the 800 units, white rolls 168, red 168 and blue 284. The cushion leaves 153 of the
  // last 180.
  end = replay.frame_at(1.0)
  expect end.body(:white).position.x.is_near(268.0, 1e-6)
  expect end.body(:red).position.x.is_near(468.0, 1e-6)
  expect end.body(:blue).position.x.is_near(784.0 - 153.0, 1e-6)
}

test "the ball that runs into another is named first" {
  events = play(lined_up, Shot { angle: 0, power: 13 }).events()
  expect events.last() == :collision(:blue, :red)
}

test "a pocketed ball does nothing more" {
  expect play(lined_up, Shot { angle: 2250, power: 50 }).events() == [:pocketing(:white)]
}

test "the thinnest touch counts, and the nearest miss doesn't" {
  // White touches red when the sine of its angle is under 32 / 200, which is at 9.207 degrees.
  expect play(lined_up, Shot { angle: 92, power: 50 }).events()[0] == :collision(:white, :red)
  expect play(lined_up, Shot { angle: 93, power: 50 }).events()[0] == :cushion(:white)
}

test "a ball leaves a cushion at the angle it arrived at" {
  path = play(lined_up, Shot { angle: 3150, power: 10 }).path(:white, 0.3)
  expect (path[1] - Vector { x: 184.0, y: 16.0 }).length() < 1e-6
  expect (path[2] - path[1]).degrees().is_near(45.0, 1e-6)
}

fn play_anywhere(seed: u32, shot: Shot) -> Replay {
  var rng = random.new(seed)
  play(Layout.scattered(edit rng), shot)
}

fn gap_to_cushion(at: Vector) -> F64 {
  min(min(at.x, table_length - at.x), min(at.y, table_width - at.y)) - ball_radius
}

fn gap_between(one: Body, other: Body) -> F64 {
  (one.position - other.position).length() - 2.0 * ball_radius
}

test "no ball passes through a ball, a cushion or a pocket" (seed: u32, shot: Shot) {
  replay = play_anywhere(seed, shot)
  expect replay.beats.size < 60
  for step in 0..=300 {
    rolling = replay.frame_at(F64(step) / 300.0).bodies.filter(body => not body.is_pocketed)
    for index, body in rolling {
      expect gap_to_cushion(body.position) > -1e-6
      expect pockets.all(pocket => (pocket - body.position).length() > pocket_reach - 1e-6)
      expect rolling[..index].all(other => gap_between(body, other) > -1e-6)
    }
  }
}

test "each event is a real contact, in order, and turns just its own balls" (
  seed: u32,
  shot: Shot,
) {
  replay = play_anywhere(seed, shot)
  var previous = replay.start
  for beat in replay.beats {
    frame = beat.frame
    expect previous.progress <= frame.progress <= 1.0
    expect match beat.event {
      :collision(one, other) => gap_between(frame.body(one), frame.body(other)).abs() < 1e-6
      :cushion(ball) => gap_to_cushion(frame.body(ball).position).abs() < 1e-6
      :pocketing(ball) =>
        pockets.any(pocket => (pocket - frame.body(ball).position).length() < pocket_reach + 1e-6)
    }

    for ball in Ball.all {
      expect (frame.body(ball).velocity != previous.body(ball).velocity)
        == beat.event.involves(ball)
    }

    previous = frame
  }
}

fn energy(frame: Frame) -> F64 { frame.bodies.sum(body => body.velocity.dot(body.velocity)) }

fn momentum(frame: Frame) -> Vector {
  var total = Vector {}
  for body in frame.bodies { total += body.velocity }
  total
}

test "no ball jumps, a collision loses nothing, and a cushion takes 15%" (seed: u32, shot: Shot) {
  replay = play_anywhere(seed, shot)
  var before = replay.start
  for beat in replay.beats {
    after = beat.frame
    for ball in Ball.all {
      rolled = before.body(ball).velocity * (after.progress - before.progress)
      expect (before.body(ball).position + rolled - after.body(ball).position).length() < 1e-6
      expect after.body(ball).is_pocketed
        == (before.body(ball).is_pocketed or beat.event == :pocketing(ball))
    }

    match beat.event {
      :collision(striker, struck) => {
        expect energy(after).is_near(energy(before), 1e-3)
        expect (momentum(after) - momentum(before)).length() < 1e-6

        // The push is along the line between their centers, and the striker came in the faster.
        line = after.body(struck).position - after.body(striker).position
        push = after.body(struck).velocity - before.body(struck).velocity
        expect push.dot(line).is_near(push.length() * line.length(), 1e-6)
        expect (before.body(striker).velocity + before.body(struck).velocity).dot(line) > -1e-6
      }
      :cushion(ball) => {
        (arrival, departure) = (before.body(ball).velocity, after.body(ball).velocity)
        expect departure.x.abs().is_near(0.85 * arrival.x.abs(), 1e-6)
        expect departure.y.abs().is_near(0.85 * arrival.y.abs(), 1e-6)
        expect (departure.x * arrival.x < 0.0) != (departure.y * arrival.y < 0.0)
      }
      :pocketing(ball) => expect after.body(ball).velocity == Vector {}
    }

    before = after
  }
}

test "the judge says that a ball moved just when it's seen to leave its spot" (
  seed: u32,
  shot: Shot,
) {
  replay = play_anywhere(seed, shot)
  for ball in [Ball.red, Ball.blue, Ball.green] {
    expect Clause.happens(Feat { ball, deed: :touches_any }).holds(replay.events())
      == (replay.frame_at(1.0).body(ball).position != replay.start.body(ball).position)
  }
}

test "even the hardest shots are played to their end, in every direction" (seed: u32) {
  for angle in 0..3600 by 45 {
    replay = play_anywhere(seed, Shot { angle, power: 50 })
    expect next_contact(replay.beats.last()?.frame else replay.start).contact is none
  }
}

test "each of the six pockets takes a ball" {
  (x, y) = (each(0.0, 400.0, 800.0), each(0.0, 400.0))
  layout = Layout {
    white: Vector { x: 400.0, y: 200.0 },
    red: Vector { x: 100.0, y: 200.0 },
    blue: Vector { x: 200.0, y: 200.0 },
    green: Vector { x: 700.0, y: 200.0 },
  }

  angle = shot.nearest_angle((Vector { x, y } - layout.white).degrees())
  expect play(layout, Shot { angle, power: 10 }).events() == [:pocketing(:white)]
}
