// Beginning another evening, by "Start afresh" or by a link. One that's under way is lost only if
// the player agrees to that. dropped_yes.tests has what happens if another tab moves meanwhile.
import json
import test_tabs { BrowserTab, css, role, wait }
import ./helpers {
  choose_evening, is_saved, open_game, open_saved, open_stored, question, start_afresh, tally,
}
import ./rules/belongings { Belonging }
import ./rules/game { Game }
import ./rules/played {
  after_rehearsing, after_winning, evening_of_59_teeth, finished_games, red_drops, white_drops,
}
import ./rules/shot { Shot }

with test_tabs

// Evening 1, after this many of the moves that win 7 teeth at its first table.
fn after_moves(count: Int) -> Game {
  var game = Game(1)
  if count >= 1 { game.add_clause(white_drops) }
  if count >= 2 { game.shake() }
  if count >= 3 { game.shoot(Shot { angle: 750, power: 25 }) }
  if count >= 4 { game.next_table() }
  game
}

// Evening 1 at each point where it's under way: a rehearsal, a handshake, a later table, and teeth
// to spend after the last.
fn games_under_way() -> List<Game> {
  var shaken = Game(1)
  shaken.add_clause(white_drops)
  shaken.shake()
  [after_rehearsing([0]), shaken, after_winning(1), after_winning(8)]
}

fn is_asked(tab: BrowserTab, loss: Str) -> Bool {
  question(tab) == ["Lose evening 1?", "You would lose its {loss}, and begin evening 7."]
}

fn has_begun_evening_7(tab: BrowserTab) -> Bool {
  question(tab).is_empty() and tally(tab) == ["Table 1 of 8", "0 teeth"] and is_saved(tab, Game(7))
}

test "an evening's number chooses its tables, and a bad number is refused" {
  tab = open_saved(after_winning(2))
  tab.click("Evening 1")
  for bad in ["", "0", "10000", "soon"] {
    tab.type("Number of the next evening", bad)
    expect tab.is_disabled("Start afresh")
  }

  tab.type("Number of the next evening", "1")
  tab.click("Start afresh")
  tab.click("Lose it")
  expect tally(tab) == ["Table 1 of 8", "0 teeth"]
  expect tab.attribute(css(".ball.white"), "transform") == "translate(345.1 186.3)"

  tab.click("Evening 1")
  tab.click("Start afresh")
  expect tab.attribute(css(".ball.white"), "transform") != "translate(345.1 186.3)"
}

test "the page asks before losing an evening, and a second Enter keeps it" {
  tab = open_saved(after_moves(3))
  choose_evening(tab, 7)
  tab.press("enter")
  expect question(tab)
    == ["Lose evening 1?", "You would lose its 7 teeth and 0 belongings, and begin evening 7."]
  tab.press("enter")
  expect question(tab).is_empty() and tab.texts(css(".tally strong")) == ["7 teeth"]

  tab.click("Start afresh")
  tab.click("Lose it")
  expect tab.is_visible("Evening 7") and tab.texts(css(".tally strong")) == ["0 teeth"]
}

test "with no rehearsal, it asks from the first handshake on, and before that starts at once" {
  moves = each(0..=4)
  tab = open_saved(after_moves(moves))
  start_afresh(tab, 7)
  expect question(tab).is_empty() == (moves < 2)
  expect is_saved(tab, if moves < 2 { Game(7) } else { after_moves(moves) })
}

test "it asks after a rehearsal, and not after only turning the cue" {
  tab = open_saved(Game(1))
  tab.click("+1°")
  has_rehearsed = each(true, false)
  if has_rehearsed { tab.click("Rehearse") }
  start_afresh(tab, 7)
  expect question(tab).has("Lose evening 1?") == has_rehearsed
  expect tab.is_visible("Evening 7") != has_rehearsed
}

test "an evening that's over, with nothing more to buy, is replaced at once" {
  game = finished_games()[each(0, 1)]
  tab = open_saved(game)
  if not game.is_won() { tab.click("Say goodnight") }
  tab.type("Number of the next evening", "7")
  tab.click("Start afresh")
  expect tab.is_visible("Evening 7") and question(tab).is_empty()
}

test "the question counts the teeth in hand and the belongings that are back" {
  var game = after_winning(2, evening: 52)
  won = game.teeth
  game.buy(:boot)
  tab = open_saved(game)
  start_afresh(tab, 7)
  expect question(tab) == [
    "Lose evening 52?",
    "You would lose its {won - 10} teeth and 1 belonging, and begin evening 7.",
  ]
}

test "no run of Enter and Escape loses an evening" {
  game = after_moves(3)
  tab = open_saved(game)
  choose_evening(tab, 7)
  for key in ["enter", each("enter", "escape"), each("enter", "escape"), "enter", "enter"] {
    tab.press(key)
    expect is_saved(tab, game)
  }
}

// The window's height decides which part of the question comes up under the pointer.
test "a double click leaves the question open, and Enter then keeps the evening" {
  set_time_limit(120s)
  game = after_moves(3)
  tab = open_saved(game)
  choose_evening(tab, 7)
  for (width, height) in [(1280, 800), (740, 360), (740, 200), (320, 568), (320, 200)] {
    tab.resize(width, height)
    tab.double_click("Start afresh")
    wait(1s)
    expect not question(tab).is_empty()
    tab.press("enter")
    expect is_saved(tab, game)
  }
}

test "a link asks before losing an evening that's under way, and Enter or Escape keeps it" {
  game = games_under_way()[each(0..4)]
  tab = open_saved(game, at: "/?evening=7")
  expect question(tab) == [
    "Lose evening 1?",
    "You would lose its {game.teeth} teeth and 0 belongings, and begin evening 7.",
  ]

  tab.press(each("enter", "escape"))
  expect question(tab).is_empty() and is_saved(tab, game)
  tab.reload()
  expect question(tab).is_empty() and tab.is_visible("Evening 1")
}

test "the question outlasts a reload, and a yes begins the link's evening" {
  tab = open_saved(after_winning(1), at: "/?evening=7")
  tab.reload()
  tab.click("Lose it")
  expect tab.is_visible("Evening 7") and is_saved(tab, Game(7)) and tab.address() == "/"
}

test "a link replaces at once an evening that hasn't begun or is finished, and shows the table" {
  game = ([Game(52)] + finished_games())[each(0..3)]
  tab = open_saved(game, at: "/?evening=7")
  expect tab.is_visible("Evening 7") and is_saved(tab, Game(7))
  expect not tab.is_visible(role(:dialog)) and question(tab).is_empty()
}

test "a link to the evening that the player has already leaves it as it is" {
  set_time_limit(120s)
  var drafted = Game(1)
  drafted.add_clause(red_drops)
  tab = open_game()
  for game in [drafted] + games_under_way() + finished_games() {
    tab.store(:local, "game", json.encode(game))
    tab.visit("/?evening=1")
    expect question(tab).is_empty() and is_saved(tab, game) and tab.address() == "/"
  }
}

test "a link asks about 59 teeth after the eighth shot, which can then buy two more tables" {
  tab = open_saved(evening_of_59_teeth(), at: "/?evening=7")
  expect is_asked(tab, "59 teeth and 0 belongings")
  tab.click("Keep it")
  tab.click("Pocket watch: Pay 40 teeth")
  tab.click("Next table")
  expect tally(tab) == ["Table 9 of 10", "19 teeth"]
}

test "starting afresh asks the same question as a link, and a yes to either begins evening 7" {
  is_linked = each(true, false)
  tab = open_saved(evening_of_59_teeth(), at: if is_linked { "/?evening=7" } else { "/" })
  if not is_linked {
    tab.click("Say goodnight")
    tab.type("Number of the next evening", "7")
    tab.click("Start afresh")
  }

  expect is_asked(tab, "59 teeth and 0 belongings")
  tab.click("Lose it")
  expect has_begun_evening_7(tab)
}

test "a link asks until the teeth that are left buy nothing that he still has" {
  tab = open_saved(evening_of_59_teeth())
  tab.click("Compass: Pay 30 teeth")
  tab.visit("/?evening=7")
  expect is_asked(tab, "29 teeth and 1 belonging")
  tab.click("Keep it")
  tab.click("Left boot: Pay 10 teeth")
  expect tally(tab) == ["Table 8 of 8", "19 teeth"]
  tab.visit("/?evening=7")
  expect has_begun_evening_7(tab)
}

test "a link asks at exactly the boot's 10 teeth, and not at 9" {
  teeth = each(10, 9)

  // A save is trusted for its prices, so the first table's can be lowered.
  save = json.encode(evening_of_59_teeth())
    .replace(`"price":53`, "\"price\":{teeth - 6}")
    .replace(`"teeth":59`, "\"teeth\":{teeth}")
  tab = open_stored(save, at: "/?evening=1")
  expect question(tab).is_empty() and tally(tab) == ["Table 8 of 8", "{teeth} teeth"]
  tab.visit("/?evening=7")
  expect if teeth == 10 {
    is_asked(tab, "10 teeth and 0 belongings")
  } else {
    has_begun_evening_7(tab)
  }
}

test "a link asks about teeth that would win the evening, and not about those left once it's won" {
  var game = after_winning(8)
  tab = open_saved(game, at: "/?evening=7")
  expect game.teeth > 350 and is_asked(tab, "{game.teeth} teeth and 0 belongings")

  for thing in Belonging.all { game.buy(thing) }
  tab.store(:local, "game", json.encode(game))
  tab.visit("/?evening=7")
  expect has_begun_evening_7(tab)
}
