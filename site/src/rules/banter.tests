import ./belongings
import ./played { after_winning }

test "he tells the truth about how often he saw a claim" {
  for count in 2..400 { expect appraisal(count).contains(" {count} times") }
  expect appraisal(0).starts_with("Not once") and appraisal(1).contains("just once")
  expect appraisal(400).starts_with("That happened every time.")
}

test "his farewell depends on the house key, once the teeth are spent" {
  var game = after_winning(8, evening: 4, claim_size: 2)
  expect farewell(game).starts_with("You still have teeth to spend.")
  has_key = each(true, false)
  if has_key { game.buy(:house_key) }
  for thing in [belongings.Belonging.spectacles, :watch, :compass, :notebook, :boot] {
    game.buy(thing)
  }

  expect farewell(game).starts_with(if has_key { "Run along home." } else { "No house key?" })
}
