// The game as the browser keeps it, which every tab shares.
import json
import storage
import ../rules/game { Game }

const save_key = "game"
const first_game = Game(1)

live saved = storage.slot(save_key, first_game)

pub live game = @saved.value

// Whether `game` is a new one, which stands in for a save that can't be read. A tab that had read
// the save before it was damaged still has its own game.
pub live is_stand_in = @saved.is_unreadable and @saved.found is none

// A tab that was asleep may not have heard of the newest save.
pub fn catch_up() { @saved.read_again() }

// Makes the move and saves it, but only if the newest game is the one that the player was shown.
pub fn change(shown: Game, move: pure fn(edit Game)) -> Bool {
  is_made = @saved.change(newest => {
    if newest != shown { return false }
    move(edit newest)
    true
  })

  if @saved.is_unreadable { replace_unreadable_save() }
  is_made
}

// The slot does this itself, but not after a move that changes nothing, and then a reload would
// find the save unreadable again.
fn replace_unreadable_save() {
  is_kept = Storage.set(:local, "{save_key}.unread", Storage.get(:local, save_key))
  if is_kept { _ = Storage.set(:local, save_key, json.encode(@game)) }
}
