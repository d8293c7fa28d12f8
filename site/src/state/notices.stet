// What the player is told until they dismiss it or make a move, even across a reload.
import json { Json }
import storage
import ../rules/game { Evening, Game }
import ./save

// A move ends every notice.
pub fn end_all() {
  end_lost_save()
  end_dropped_yes()
}

// A lost save is one that couldn't be read. It speaks for itself until it's written over, and from
// then on only this slot can tell every tab of it.
live was_written_over = storage.slot("lost_under_link", false)

pub live is_save_lost = save.is_stand_in or @was_written_over.value

// Does work that may write over the save before the player can have read of its loss.
pub fn without_hiding_lost_save(work: fn()) {
  was_lost = @is_save_lost
  await work()
  if was_lost { @was_written_over.set(true) }
}

fn end_lost_save() {
  if @was_written_over.value { @was_written_over.set(false) }
}

// A dropped yes is one that didn't begin its evening, since another tab had changed the game.
pub data DroppedYes { evening: Evening, kept: Game }
DroppedYes is Json { evening as "not_begun" }

// Only the tab that asked is told.
live saved_dropped_yes =
  storage.slot<DroppedYes?>("dropped_yes", none, area: :session, shows_notice: false)

pub live dropped_yes = @saved_dropped_yes.value

pub fn tell_of_dropped_yes(evening: Evening) {
  @saved_dropped_yes.set(DroppedYes { evening, kept: save.game })
}

pub fn end_dropped_yes() {
  if @dropped_yes is not none { @saved_dropped_yes.set(none) }
}

// A move in another tab can't reach this tab's slot.
task end_dropped_yes_once_played_on {
  run while @dropped_yes is some(dropped) and dropped.kept != save.game

  end_dropped_yes()
}
