// Plays a shot on the screen. The game has already judged the real one by then.
import ../rules/chalk { too_near }
import ../rules/clauses { Clause, judge }
import ../rules/evidence { settled, what_is_settled_stays_settled }
import ../rules/game { Evening, Round, Stage }
import ../rules/physics
import ../rules/samples { layout_for }
import ../rules/shot { Shot }
import ./aim
import ./session
import ./sound

// Progress follows a curve of this power, so the balls start fast and glide to a stop.
const slowing = 2.4

data Occasion {
  evening: Evening,
  table_number: Int,
  stage: Stage,
  rehearsals: List<Shot>,
  round: Round?,
}

live occasion = Occasion {
  evening: session.evening,
  table_number: session.table_number,
  stage: session.game.stage,
  rehearsals: session.game.rehearsals,
  round: session.game.round(),
}

// The occasion that the vars below are about.
var watched: Occasion? = none

// What's on the table. While it's the cue, the balls are on their spots.
pub type Showing = cue | rehearsal(index: Size) | real | his | practice(Shot)

pub var showing = Showing.cue
pub var progress = 1.0
pub var is_playing = false

// Counts the shots that have been set rolling, so that each begins from its stroke.
var strokes = 0

// While a rehearsal or the real shot rolls for the first time, the page gives nothing away early.
pub var is_first_roll = false

// For the real shot, that includes the verdict and the winnings.
pub live is_in_suspense = @is_first_roll and @showing == :real

// After the real shot the cue is put away, until the player asks to practice.
pub live is_practicing = session.game.stage == :judged and @showing is :cue | :practice(_)
pub live has_cue = session.game.stage != :judged or @is_practicing
pub live can_aim = @has_cue and not @is_first_roll

// A repeat only replays a rehearsal, so it's allowed even when none is left.
pub live can_rehearse = @can_aim
  and session.game.stage == :bargaining
  and (session.game.rehearsals_left() > 0 or session.game.rehearsals.has(aim.shot))

// The earliest rehearsal that the cue is too near for the real shot.
pub live barred_by = too_near(aim.shot, session.game.rehearsals)
pub live can_shoot = session.game.stage is :aiming(_) and @barred_by is none

// After a claim fails, he'll show one of his own shots in which it came true.
pub live his_shot = if session.game.round()?.verdict is some(:broken(_)) {
  session.true_samples.first()?.shot
} else {
  none
}

pub live shot: Shot? = match @showing {
  :cue => none
  :rehearsal(index) => session.game.rehearsals.get(index)
  :real => session.game.round()?.shot
  :his => @his_shot
  :practice(tried) => tried
}

pub live replay = @shot.map(taken => physics.play(session.layout, taken))
pub live events = @replay?.events() else []
pub live seen = @replay?.count_by(@progress) else 0

// A shot can be over well before the slider's end, if every ball that moved has been pocketed.
live is_rolling = @replay?.is_rolling_at(@progress) else false

// This proves that the events on show are the ones that were judged. Nothing calls it.
pub fn shows_the_shot_that_was_judged() -> Bool {
  claim result

  game = session.game
  round = game.round() else return true
  judged = physics.play(layout_for(game.evening, game.table_number), round.shot).events()
  @showing != :real or @events == judged
}

// That proof lets off the other shots. Rehearsals end at the real one, and his shot and practice
// stand in for it only once the player has seen its verdict.
tested claim if @showing is :rehearsal(_) { session.game.stage != :judged and @shot is not none }
tested claim if @showing == :his { @his_shot is not none and not @is_first_roll }
tested claim if @showing is :practice(_) { session.game.stage == :judged and not @is_first_roll }

// However a shot was set playing, it has a ball to roll.
tested claim if @is_playing { @is_rolling }

// Whether the clause held in a rehearsal. In its first roll, only what has been shown counts.
pub fn rehearsal_mark(clause: Clause, index: Size) -> Bool? {
  spec layout = layout_for(session.game.evening, session.game.table_number)
  claim if session.game.rehearsals.get(index) is some(tried) {
    if result is some(holds) {
      holds == (judge([clause], physics.play(layout, tried).events()) == :upheld)
    } else {
      @is_first_roll and @showing == :rehearsal(index)
    }
  }

  rehearsed = physics.play(session.layout, try session.game.rehearsals.get(index)).events()
  if @is_first_roll and @showing == :rehearsal(index) {
    proof what_is_settled_stays_settled(clause, rehearsed, @seen)
    return settled(clause, rehearsed[..@seen])
  }

  clause.holds(rehearsed)
}

// Puts the balls back on their spots.
pub fn line_up() {
  @showing = :cue
  finish()
}

pub fn rehearse() {
  if not @can_rehearse { return }
  if session.game.rehearsals.find(aim.shot) is some(index) { return show_rehearsal(index) }
  if not session.rehearse(aim.shot) { return }
  show(:rehearsal(session.game.rehearsals.size - 1))
  @is_first_roll = true
}

pub fn show_rehearsal(index: Size) {
  aim.set(session.game.rehearsals[index])
  show(:rehearsal(index))
}

pub fn shoot() {
  if not @can_shoot or not session.shoot(aim.shot) { return }
  show(:real)
  @is_first_roll = true
}

pub fn practice() {
  // Every move reads and writes the save, so this makes none.
  claim never uses Storage

  if @is_practicing { show(:practice(aim.shot)) }
}

pub fn show_real_shot() { show(:real) }
pub fn show_his_shot() { show(:his) }

fn show(next: Showing) {
  @watched = @occasion
  @showing = next
  @strokes += 1
  @progress = 0.0
  @is_playing = true
}

pub fn play_or_pause() {
  if not @is_rolling { @progress = 0.0 }
  @is_playing = not @is_playing
}

pub fn seek(moment: F64) {
  @progress = moment
  @is_playing = false
}

pub fn seek_event(index: Int) {
  beat = @replay?.beats.get(index) else return
  seek(beat.frame.progress)
}

task roll {
  run while @is_playing
  restart on @strokes

  seconds = 2.4 + 0.8 * (@shot?.lengths() else 0.0)
  var time_left = (1.0 - @progress).pow(1.0 / slowing)
  var last_frame = await Window.next_frame()
  while @is_rolling {
    now = await Window.next_frame()

    // A hidden tab gets no frames, so a long gap counts as a short one.
    time_left = max(time_left - min(now - last_frame, 250.0) / 1000.0 / seconds, 0.0)
    last_frame = now
    advance_to(1.0 - time_left.pow(slowing))
  }

  finish()
}

fn advance_to(moment: F64) {
  shown = @replay else return
  for beat in shown.beats {
    if @progress < beat.frame.progress <= moment { sound.play(beat.event) }
  }

  @progress = moment
}

fn finish() {
  @progress = 1.0
  @is_playing = false
  @is_first_roll = false
}

// This follows the game and not a button, since another tab may move on, by any number of moves.
task clear_away {
  run while @watched != @occasion

  @watched = @occasion
  @showing = if session.game.stage == :judged { :real } else { :cue }
  finish()
}
