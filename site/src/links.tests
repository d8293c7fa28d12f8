// Which evening a link opens, and that it's followed only once. beginning.tests has what becomes of
// the evening that the player had.
import test_tabs { css, open_blank_tab, wait }
import ./helpers {
  is_saved, notices, offer, open_game, open_saved, question, rehearse, say, shoot, start_afresh,
  tally, turn_to,
}
import ./rules/game { Game }
import ./rules/played { after_winning }

with test_tabs

const refusal = "That link names no evening."

test "a link opens its evening at the first table, ready to play" {
  set_time_limit(120s)
  tab = open_game(at: "/?evening=7")
  expect tab.is_visible("Evening 7") and tally(tab) == ["Table 1 of 8", "0 teeth"]
  expect tab.is_visible("3 rehearsals left") and notices(tab).is_empty()
  say(tab, "white", "is pocketed")
  expect offer(tab) == ["True in 67 of his 400 shots", "9 teeth"]

  tab.click("Shake on it")
  turn_to(tab, 1180)
  shoot(tab)
  expect tab.count(css(".events li")) == 1 and tally(tab) == ["Table 1 of 8", "9 teeth"]
}

test "links reach the first and last evenings, whatever else is in the query" {
  (query, evening, ball, deed, fits, price) = each(
    ("evening=9999", 9999, "white", "is pocketed", 83, 7),
    ("evening=1", 1, "white", "is pocketed", 92, 7),
    ("from=chat&evening=52", 52, "red", "touches blue", 38, 16),
    ("x=%E0%A4%A&evening=52&evening=7&teeth=500#top", 52, "red", "touches blue", 38, 16),
    ("from=chat", 1, "white", "is pocketed", 92, 7),
    ("last_evening=7#evening=7", 1, "white", "is pocketed", 92, 7),
  )

  tab = open_game(at: "/?{query}")
  expect tab.is_visible("Evening {evening}") and notices(tab).is_empty()
  say(tab, ball, deed)
  expect offer(tab) == ["True in {fits} of his 400 shots", "{price} teeth"]
}

test "a link gives the same game and screen as its number does when it's typed" {
  evening = each(2, 52, 9999)
  typed = open_game()
  start_afresh(typed, evening)
  linked = open_game(browser: "friend", at: "/?evening={evening}")
  expect is_saved(linked, Game(evening)) and is_saved(typed, Game(evening))
  expect linked.screen() == typed.screen()
}

test "a link that names no evening opens the page as its plain address does, and says so" {
  number = each("0", "10000", "-7", "7.5", "seven", "")
  tab = open_game(at: "/?evening={number}")
  wait(10m)
  expect tab.is_visible("Evening 1")
    and notices(tab) == [refusal]
    and tab.stored(:local, "game") is none
  tab.reload()
  expect notices(tab).is_empty()
}

test "a link that names no evening keeps the saved one, even if it isn't under way" {
  game = each(Game(52), after_winning(1, evening: 52))
  tab = open_saved(game, at: "/?evening=0")
  expect notices(tab) == [refusal] and question(tab).is_empty()
  expect tab.is_visible("Evening 52") and is_saved(tab, game)
}

test "neither a reload nor the link in a second tab gives a rehearsal back" {
  tab = open_game(at: "/?evening=7")
  rehearse(tab, 0)
  tab.reload()
  second = open_game(at: "/?evening=7")
  for it in [tab, second] {
    expect it.is_visible("Evening 7") and it.is_visible("2 rehearsals left")
  }
}

test "after starting afresh, a reload doesn't go back to the link's evening" {
  // test/folders.mjs tries this in folders, where a test's tab can't load the page.
  tab = open_game(at: "{each("/", "/index.html")}?from=chat&evening=7")
  expect tab.is_visible("Evening 7")
  start_afresh(tab, 52)
  tab.reload()
  expect tab.is_visible("Evening 52") and is_saved(tab, Game(52))
}

test "a link works in a browser that won't save" {
  tab = open_blank_tab()
  tab.set_storage_full(true)
  tab.visit("/?evening=7")
  say(tab, "white", "is pocketed")
  expect tab.is_visible("Evening 7") and offer(tab) == ["True in 67 of his 400 shots", "9 teeth"]
}
