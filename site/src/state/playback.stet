// Plays this table's shot on the screen. The game has already judged it by then.
import ../rules/game { Evening, Round }
import ../rules/physics
import ../rules/samples { layout_for }
import ./aim
import ./session
import ./sound

// Progress follows a curve of this power, so the balls start fast and glide to a stop.
const slowing = 2.4

data Occasion { evening: Evening, table_number: Int, round: Round? }

live occasion = Occasion {
  evening: session.evening,
  table_number: session.table_number,
  round: session.game.round(),
}

// The occasion that the vars below are about.
var watched: Occasion? = none

pub var progress = 1.0
pub var is_playing = false

// While a shot rolls for the first time, the page keeps its outcome to itself.
pub var is_in_suspense = false

// After a claim fails, he'll show one of his own shots in which it came true.
pub var shows_his_shot = false

pub live his_shot = if session.game.round()?.verdict is some(:broken(_)) {
  session.true_samples.first()?.shot
} else {
  none
}

live shot = if @shows_his_shot { @his_shot } else { session.game.round()?.shot }
pub live replay = @shot.map(taken => physics.play(session.layout, taken))
pub live events = @replay?.events() else []
pub live seen = @replay?.count_by(@progress) else 0

// This proves that the events on show are the ones that were judged. Nothing calls it.
pub fn shows_the_shot_that_was_judged() -> Bool {
  claim result

  game = session.game
  round = game.round() else return true
  judged = physics.play(layout_for(game.evening, game.table_number), round.shot).events()
  @shows_his_shot or @events == judged
}

// That proof lets off his shot, which stands in only once the player has seen their own fail.
tested claim if @shows_his_shot { @his_shot is not none and not @is_in_suspense }

pub fn shoot() {
  if session.game.stage is not :aiming(_) { return }
  if not session.shoot(aim.shot) { return }
  @watched = @occasion
  @progress = 0.0
  @is_playing = true
  @is_in_suspense = true
}

pub fn play_or_pause() {
  if @progress == 1.0 { @progress = 0.0 }
  @is_playing = not @is_playing
}

pub fn seek(moment: F64) {
  @progress = moment
  @is_playing = false
}

pub fn seek_event(index: Int) {
  beat = @replay?.beats.get(index) else return
  seek(beat.frame.progress)
}

pub fn switch_shot() {
  @shows_his_shot = not @shows_his_shot
  @progress = 0.0
  @is_playing = true
}

task roll {
  run while @is_playing
  restart on @shows_his_shot

  seconds = 2.4 + 0.8 * (@shot?.lengths() else 0.0)
  var time_left = (1.0 - @progress).pow(1.0 / slowing)
  var last_frame = await Window.next_frame()
  while @replay?.is_rolling_at(@progress) == true {
    now = await Window.next_frame()

    // A hidden tab gets no frames, so a long gap counts as a short one.
    time_left = max(time_left - min(now - last_frame, 250.0) / 1000.0 / seconds, 0.0)
    last_frame = now
    advance_to(1.0 - time_left.pow(slowing))
  }

  finish()
}

fn advance_to(moment: F64) {
  shown = @replay else return
  for beat in shown.beats {
    if @progress < beat.frame.progress <= moment { sound.play(beat.event) }
  }

  @progress = moment
}

fn finish() {
  @progress = 1.0
  @is_playing = false
  @is_in_suspense = false
}

// This follows the game and not a button, since another tab may move on, by any number of moves.
task clear_away {
  run while @watched != @occasion

  @watched = @occasion
  @shows_his_shot = false
  finish()
}
