import ./clauses { Clause, feats_of }
import ./samples { samples_for }

// Wins each of the eight tables with one clause, by copying one of his shots.
fn after_eight_wins() -> Game {
  var game = Game(77)
  for feat in feats_of(:green).reversed()[..8] {
    clause = Clause.happens(feat)
    game.add_clause(clause)
    game.shake()
    game.shoot(samples_for(77, game.table_number).filter(it => clause.holds(it.events))[0].shot)
    game.next_table()
  }

  game
}

test "he tells the truth about how often he saw a claim" {
  for count in 2..400 { expect appraisal(count).contains(" {count} times") }
  expect appraisal(0).starts_with("Not once") and appraisal(1).contains("just once")
  expect appraisal(400).starts_with("That happened every time.")
}

test "his farewell depends on the house key, once the teeth are spent" {
  var game = after_eight_wins()
  expect farewell(game).starts_with("You still have teeth to spend.")
  has_key = each(true, false)
  if has_key { game.buy(:house_key) }
  for thing in [Belonging.spectacles, :watch, :compass, :notebook, :boot] { game.buy(thing) }
  expect farewell(game).starts_with(if has_key { "Run along home." } else { "No house key?" })
}
