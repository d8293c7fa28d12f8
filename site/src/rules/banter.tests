import ./clauses { all_hold }
import ./dares { dare_for }
import ./samples { samples_for }
import ./belongings

// Wins each of the eight tables with two of his dares, by copying one of his shots.
fn after_eight_wins() -> Game {
  var game = Game(4)
  for _ in 0..8 {
    samples = samples_for(4, game.table_number)
    for _ in 0..2 {
      dare = dare_for(game.clauses, samples, game.paid_shots()) else panic("he had no dare")
      game.add_clause(dare.clause)
    }

    game.shake()
    game.shoot(samples.filter(it => all_hold(game.clauses, it.events))[0].shot)
    game.next_table()
  }

  game
}

test "he tells the truth about how often he saw a claim" {
  for count in 2..400 { expect appraisal(count).contains(" {count} times") }
  expect appraisal(0).starts_with("Not once") and appraisal(1).contains("just once")
  expect appraisal(400).starts_with("That happened every time.")
}

test "his farewell depends on the house key, once the teeth are spent" {
  var game = after_eight_wins()
  expect farewell(game).starts_with("You still have teeth to spend.")
  has_key = each(true, false)
  if has_key { game.buy(:house_key) }
  for thing in [belongings.Belonging.spectacles, :watch, :compass, :notebook, :boot] {
    game.buy(thing)
  }

  expect farewell(game).starts_with(if has_key { "Run along home." } else { "No house key?" })
}
