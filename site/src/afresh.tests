// An evening that's under way is lost only if the player agrees to that.
import test_tabs { BrowserTab, css }
import ./helpers { open_saved }
import ./rules/clauses { Clause, Feat }
import ./rules/game { Game }
import ./rules/shot { Shot }

with test_tabs

const white_drops = Clause.happens(Feat { ball: :white, deed: :drops })
const number_field = "Number of the next evening"

// Evening 1, after this many of the moves that win 7 teeth at its first table.
fn after_moves(count: Int) -> Game {
  var game = Game(1)
  if count >= 1 { game.add_clause(white_drops) }
  if count >= 2 { game.shake() }
  if count >= 3 { game.shoot(Shot { angle: 750, power: 25 }) }
  if count >= 4 { game.next_table() }
  game
}

fn choose_evening_7(tab: BrowserTab, game: Game) {
  tab.click("Evening {game.evening}")
  tab.type(number_field, "7")
}

fn question(tab: BrowserTab) -> List<Text> { tab.texts(css("dialog.confirm :is(h2, p)")) }

test "the page asks before losing an evening, and a second Enter keeps it" {
  tab = open_saved(after_moves(3))
  choose_evening_7(tab, after_moves(3))
  tab.press("enter")
  expect question(tab)
    == ["Lose evening 1?", "You would lose its 7 teeth and 0 belongings, and begin evening 7."]
  tab.press("enter")
  expect question(tab).is_empty() and tab.texts(css(".tally strong")) == ["7 teeth"]

  tab.click("Start afresh")
  tab.click("Lose it")
  expect tab.is_visible("Evening 7") and tab.texts(css(".tally strong")) == ["0 teeth"]
}
