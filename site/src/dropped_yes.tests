// A yes loses only the evening that was asked about, and if it loses nothing, the page says why.
import json
import test_tabs { BrowserTab, css, wait }
import ./helpers { is_saved, notices, open_game, open_saved, question, rehearse, say, start_afresh }
import ./rules/game { Game }
import ./rules/played {
  after_rehearsing, after_winning, evening_of_59_teeth, finished_games, white_drops,
}
import ./rules/shot { Shot }

with test_tabs

const news = "Your evening was kept because it changed in another tab, so evening 7 wasn’t begun."

// Opens a tab that's asking whether to lose evening 1 for evening 7.
fn open_question(is_linked: Bool) -> BrowserTab {
  if is_linked { return open_game(at: "/?evening=7") }
  tab = open_game()
  start_afresh(tab, 7)
  tab
}

// Two tabs, after the second has said yes to losing an evening that the first had changed.
fn after_late_yes() -> (BrowserTab, BrowserTab) {
  first = open_saved(after_rehearsing([0]))
  second = open_question(true)
  first.click("Add")
  second.click("Lose it")
  (first, second)
}

test "a yes that comes after another tab's move is told why it did nothing, and a no isn't" {
  set_time_limit(120s)
  first = open_game()
  rehearse(first, 0)
  second = open_question(each(true, false))
  say(first, "red", "moves")
  answer = each("Lose it", "Keep it")
  second.click(answer)
  for tab in [first, second] {
    expect tab.is_visible("Evening 1") and tab.is_visible("2 rehearsals left")
    expect tab.count(css(".clauses li")) == 1 and tab.is_visible("Remove: red moves")
  }

  expect notices(second) == if answer == "Lose it" { [news] } else { [] }
  expect notices(first).is_empty()
}

test "the notice outlasts a wait, a draft, a turn of the cue, a replay and a reload" {
  (_, tab) = after_late_yes()
  wait(10m)
  for control in ["never happens", "+1°", "Replay rehearsal 1: 0.0°, 2.5 lengths"] {
    tab.click(control)
  }

  expect notices(tab) == [news]
  tab.reload()
  expect notices(tab) == [news]
}

test "the notice goes for good once it's dismissed, or the player makes a move in either tab" {
  set_time_limit(120s)
  (first, second) = after_late_yes()
  expect notices(second) == [news]
  (tab, control) =
    each((second, "Dismiss"), (second, "Play on"), (second, "Shake on it"), (first, "Shake on it"))

  tab.click(control)
  wait(1s)
  expect notices(second).is_empty()
  second.reload()
  expect notices(second).is_empty()
}

test "whatever another tab has done, a yes loses just the game that it was about, or says why not" {
  set_time_limit(120s)
  asked = evening_of_59_teeth()
  (is_linked, is_heard) = (each(true, false), each(true, false))
  first = open_saved(asked)
  for newest in [asked, after_winning(1), Game(1), Game(7), Game(52)] + finished_games() {
    first.store(:local, "game", json.encode(asked))
    tab = open_question(is_linked)
    tab.store(:local, "game", json.encode(newest), is_heard: is_heard)

    // Hearing of a win opens the evening's account, over a link's question.
    if is_linked and is_heard and newest.is_won() { tab.click("Back to the table") }
    tab.click("Lose it")
    wait(1s)

    // It would be odd to say that evening 7 wasn't begun while the page is showing it.
    told = if newest.evening == 7 { news.replace("begun", "begun again") } else { news }
    expect is_saved(tab, if newest == asked { Game(7) } else { newest })
    expect notices(tab) == if newest == asked { [] } else { [told] }
    tab.close()
  }
}

test "a yes is only for the game that was asked about, and not what another tab has made of it" {
  var shaken = Game(1)
  shaken.add_clause(white_drops)
  shaken.shake()
  var judged = copy shaken
  judged.shoot(Shot { angle: 750, power: 25 })

  tab = open_saved(shaken)
  start_afresh(tab, 7)
  newest = json.encode(judged)
  tab.store(:local, "game", newest, is_heard: each(true, false))
  tab.click("Lose it")
  expect tab.stored(:local, "game") == newest and tab.texts(css(".tally strong")) == ["7 teeth"]
}

test "a yes to a link is dropped if another tab has played on meanwhile" {
  first = open_saved(after_rehearsing([0]))
  second = open_game(at: "/?evening=7")
  rehearse(first, 10)
  second.click("Lose it")
  expect second.is_visible("Evening 1") and is_saved(second, after_rehearsing([0, 10]))
}

test "the notice outlasts another link's question, and gives way to that link's answer" {
  set_time_limit(120s)
  first = open_game()
  rehearse(first, 0)
  second = open_question(true)
  say(first, "red", "moves")
  second.click("Lose it")
  expect notices(second) == [news]

  second.visit("/?evening=52")
  expect question(second).has("Lose evening 1?") and notices(second) == [news]
  say(first, "blue", "moves")
  expect notices(second).is_empty()
  second.click("Lose it")
  expect notices(second) == [news.replace("evening 7", "evening 52")]

  second.visit("/?evening=52")
  second.click("Lose it")
  expect second.is_visible("Evening 52") and notices(second).is_empty()
}

test "a notice that an earlier release saved is still told" {
  game = after_rehearsing([0])
  tab = open_saved(game)
  tab.store(:session, "dropped_yes", `{"not_begun":7,"kept":` + json.encode(game) + "}")
  tab.reload()
  expect notices(tab) == [news]
}
