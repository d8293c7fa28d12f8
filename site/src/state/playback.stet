// Plays a shot on the screen. The game has already judged the real one by then.
import ../rules/physics
import ../rules/samples { layout_for }
import ../rules/shot { Shot }
import ./session
import ./sound

// Progress follows a curve of this power, so the balls start fast and glide to a stop.
const slowing = 2.4

// What's on the table. While it's the cue, the balls are on their spots.
pub type Showing = cue | rehearsal(index: Size) | real | his | practice(Shot)

pub var showing = Showing.cue
pub var progress = 1.0
pub var is_playing = false

// Counts the shots that have been shown, so that each begins from its stroke.
var plays = 0

// While a rehearsal or the real shot rolls for the first time, the page gives nothing away early.
pub var is_first_roll = false

// For the real shot, that includes the verdict and the winnings.
pub live is_in_suspense = @is_first_roll and @showing == :real

// After a claim fails, he'll show one of his own shots in which it came true.
pub live his_shot = if session.game.round()?.verdict is some(:broken(_)) {
  session.true_samples.first()?.shot
} else {
  none
}

pub live shot: Shot? = match @showing {
  :cue => none
  :rehearsal(index) => session.game.rehearsals.get(index)
  :real => session.game.round()?.shot
  :his => @his_shot
  :practice(tried) => tried
}

pub live replay = @shot.map(taken => physics.play(session.layout, taken))
pub live events = @replay?.events() else []
pub live seen = @replay?.count_by(@progress) else 0

// Whether the shot has been played or wound to its last moment.
pub live has_ended = @progress == 1.0

// The balls can stop well before that, if every one that moved has been pocketed.
live is_rolling = @replay?.is_rolling_at(@progress) else false

// This proves that the events on show are the ones that were judged. Nothing calls it.
pub fn shows_the_shot_that_was_judged() -> Bool {
  claim result

  game = session.game
  round = game.round() else return true
  judged = physics.play(layout_for(game.evening, game.table_number), round.shot).events()
  @showing != :real or @events == judged
}

// That proof lets off the other shots. Rehearsals end at the real one, and his shot and practice
// stand in for it only once the player has seen its verdict.
tested claim if @showing is :rehearsal(_) { session.game.stage != :judged and @shot is not none }
tested claim if @showing == :his { @his_shot is not none and not @is_first_roll }
tested claim if @showing is :practice(_) { session.game.stage == :judged and not @is_first_roll }

// However a shot was set playing, it has a ball to roll.
tested claim if @is_playing { @is_rolling }

// Plays a shot from its stroke.
pub fn show(next: Showing) {
  @showing = next
  @plays += 1
  @progress = 0.0
  @is_playing = true
}

pub fn show_first_roll(next: Showing) {
  show(next)
  @is_first_roll = true
}

// Shows a shot's last moment, without playing it.
pub fn rest_on(next: Showing) {
  @showing = next
  finish()
}

// Puts the balls back on their spots.
pub fn line_up() { rest_on(:cue) }

pub fn play_or_pause() {
  if not @is_rolling { @progress = 0.0 }
  @is_playing = not @is_playing
}

pub fn seek(moment: F64) {
  @progress = moment
  @is_playing = false
}

pub fn seek_event(index: Int) {
  beat = @replay?.beats.get(index) else return
  seek(beat.frame.progress)
}

task roll {
  run while @is_playing
  restart on @plays

  seconds = 2.4 + 0.8 * (@shot?.lengths() else 0.0)
  var time_left = (1.0 - @progress).pow(1.0 / slowing)
  var last_frame = await Window.next_frame()
  while @is_rolling {
    now = await Window.next_frame()

    // A hidden tab gets no frames, so a long gap counts as a short one.
    time_left = max(time_left - min(now - last_frame, 250.0) / 1000.0 / seconds, 0.0)
    last_frame = now
    advance_to(1.0 - time_left.pow(slowing))
  }

  finish()
}

fn advance_to(moment: F64) {
  shown = @replay else return
  for beat in shown.beats {
    if @progress < beat.frame.progress <= moment { sound.play(beat.event) }
  }

  @progress = moment
}

fn finish() {
  @progress = 1.0
  @is_playing = false
  @is_first_roll = false
}
