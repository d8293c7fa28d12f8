// Games that have been played up to some point, for the rules' tests and the page's.
import ./belongings { Belonging }
import ./clauses { Clause, Feat, all_hold }
import ./dares { dare_for }
import ./game { Evening, Game, Round }
import ./offers { full_price }
import ./samples { samples_for }
import ./shot { Angle, Shot }

pub const red_drops = Clause.happens(Feat { ball: :red, deed: :drops })
pub const white_drops = Clause.happens(Feat { ball: :white, deed: :drops })

// Says the opening clauses, takes this many of his dares, and shakes. Returns all that was said.
fn shake_on_dares(edit game: Game, dares: Int, opening: [Clause] = []) -> List<Clause> {
  samples = samples_for(game.evening, game.table_number)
  var clauses: List<Clause> = opening
  for _ in 0..dares {
    dare = dare_for(clauses, samples, game.paid_shots()) else panic("he had no dare")
    clauses.push(dare.clause)
  }

  for clause in clauses { game.add_clause(clause) }
  game.shake()
  clauses
}

// Shakes on his dares, and copies the first of his shots that fits. Returns what he should write.
pub fn win_table(edit game: Game, dares: Int, opening: [Clause] = []) -> Round {
  samples = samples_for(game.evening, game.table_number)
  clauses = shake_on_dares(edit game, dares, opening: opening)
  shot = samples.filter(it => all_hold(clauses, it.events))[0].shot
  game.shoot(shot)
  Round { clauses, price: full_price(clauses, samples), shot, verdict: :upheld }
}

// An evening, after winning this many tables. Every claim begins with the clauses in `opening`, and
// his dares make up the rest.
pub fn after_winning(
  tables: Int,
  evening: Evening = 1,
  claim_size: Int = 3,
  opening: [Clause] = [],
  buys_watch: Bool = false,
) -> Game {
  var game = Game(evening)
  for _ in 0..tables {
    _ = win_table(edit game, claim_size - opening.size, opening: opening)
    if buys_watch and game.is_last_table() { game.buy(:watch) }
    game.next_table()
  }

  game
}

// Evening 1 after its eighth shot, with 59 teeth and nothing bought. It takes three of his dares at
// the first table and one at each of the others, and every shot is at 328.6°.
pub fn evening_of_59_teeth() -> Game {
  var game = Game(1)
  for dares in [3, 1, 1, 1, 1, 1, 1, 1] {
    _ = shake_on_dares(edit game, dares)
    game.shoot(Shot { angle: 3286, power: 25 })
    game.next_table()
  }

  game
}

// Evening 1 with its tables run out and nothing affordable, and with everything bought back.
pub fn finished_games() -> List<Game> {
  var spent = evening_of_59_teeth()
  for thing in [Belonging.compass, Belonging.boot] { spent.buy(thing) }
  var won = after_winning(6)
  for thing in Belonging.all { won.buy(thing) }
  [spent, won]
}

// Evening 1, after rehearsing each of these directions at 2.5 lengths.
pub fn after_rehearsing(angles: [Angle]) -> Game {
  var game = Game(1)
  for angle in angles { game.rehearse(Shot { angle, power: 25 }) }
  game
}
