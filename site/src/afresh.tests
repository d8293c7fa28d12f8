// An evening that's under way is lost only if the player agrees to that.
import json
import test_tabs { css, wait }
import ./helpers { choose_evening, is_saved, open_saved, question, start_afresh }
import ./rules/game { Game }
import ./rules/played { after_winning, finished_games, white_drops }
import ./rules/shot { Shot }

with test_tabs

// Evening 1, after this many of the moves that win 7 teeth at its first table.
fn after_moves(count: Int) -> Game {
  var game = Game(1)
  if count >= 1 { game.add_clause(white_drops) }
  if count >= 2 { game.shake() }
  if count >= 3 { game.shoot(Shot { angle: 750, power: 25 }) }
  if count >= 4 { game.next_table() }
  game
}

test "the page asks before losing an evening, and a second Enter keeps it" {
  tab = open_saved(after_moves(3))
  choose_evening(tab, 7)
  tab.press("enter")
  expect question(tab)
    == ["Lose evening 1?", "You would lose its 7 teeth and 0 belongings, and begin evening 7."]
  tab.press("enter")
  expect question(tab).is_empty() and tab.texts(css(".tally strong")) == ["7 teeth"]

  tab.click("Start afresh")
  tab.click("Lose it")
  expect tab.is_visible("Evening 7") and tab.texts(css(".tally strong")) == ["0 teeth"]
}

test "with no rehearsal, it asks from the first handshake on, and before that starts at once" {
  moves = each(0..=4)
  tab = open_saved(after_moves(moves))
  start_afresh(tab, 7)
  expect question(tab).is_empty() == (moves < 2)
  expect is_saved(tab, if moves < 2 { Game(7) } else { after_moves(moves) })
}

test "it asks after a rehearsal, and not after only turning the cue" {
  tab = open_saved(Game(1))
  tab.click("+1°")
  has_rehearsed = each(true, false)
  if has_rehearsed { tab.click("Rehearse") }
  start_afresh(tab, 7)
  expect question(tab).has("Lose evening 1?") == has_rehearsed
  expect tab.is_visible("Evening 7") != has_rehearsed
}

test "an evening that's over, with nothing more to buy, is replaced at once" {
  game = finished_games()[each(0, 1)]
  tab = open_saved(game)
  if not game.is_won() { tab.click("Say goodnight") }
  tab.type("Number of the next evening", "7")
  tab.click("Start afresh")
  expect tab.is_visible("Evening 7") and question(tab).is_empty()
}

test "the question counts the teeth in hand and the belongings that are back" {
  var game = after_winning(2, evening: 52)
  won = game.teeth
  game.buy(:boot)
  tab = open_saved(game)
  start_afresh(tab, 7)
  expect question(tab) == [
    "Lose evening 52?",
    "You would lose its {won - 10} teeth and 1 belonging, and begin evening 7.",
  ]
}

test "no run of Enter and Escape loses an evening" {
  game = after_moves(3)
  tab = open_saved(game)
  choose_evening(tab, 7)
  for key in ["enter", each("enter", "escape"), each("enter", "escape"), "enter", "enter"] {
    tab.press(key)
    expect is_saved(tab, game)
  }
}

// The window's height decides which part of the question comes up under the pointer.
test "a double click leaves the question open, and Enter then keeps the evening" {
  set_time_limit(120s)
  game = after_moves(3)
  tab = open_saved(game)
  choose_evening(tab, 7)
  for (width, height) in [(1280, 800), (740, 360), (740, 200), (320, 568), (320, 200)] {
    tab.resize(width, height)
    tab.double_click("Start afresh")
    wait(1s)
    expect not question(tab).is_empty()
    tab.press("enter")
    expect is_saved(tab, game)
  }
}

test "a yes is only for the game that was asked about, and not what another tab has made of it" {
  tab = open_saved(after_moves(2))
  start_afresh(tab, 7)
  newest = json.encode(after_moves(3))
  tab.store(:local, "game", newest, is_heard: each(true, false))
  tab.click("Lose it")
  expect tab.stored(:local, "game") == newest and tab.texts(css(".tally strong")) == ["7 teeth"]
}
