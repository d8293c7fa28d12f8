// Clears away the shot on show when the game moves on. This follows the game and not a button,
// since another tab may move on, by any number of moves.
import ../rules/game { Evening, Round, Stage }
import ../rules/shot { Shot }
import ./playback
import ./session

// The parts of the game that a shot on show depends on. A clause or a purchase changes none.
data Occasion {
  evening: Evening,
  table_number: Int,
  stage: Stage,
  rehearsals: List<Shot>,
  round: Round?,
}

live occasion = Occasion {
  evening: session.evening,
  table_number: session.table_number,
  stage: session.game.stage,
  rehearsals: session.game.rehearsals,
  round: session.game.round(),
}

// The occasion that the table is set for.
var watched: Occasion? = none

task clear_away {
  run while @watched != @occasion

  @watched = @occasion
  playback.rest_on(if session.game.stage == :judged { :real } else { :cue })
}

// A shot that this tab has just struck moves the game on too, but that one is to be watched.
pub fn skip_this_move() { @watched = @occasion }
