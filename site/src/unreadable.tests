// A save that can't be read gives way to evening 1, and the player has to be told.
import json
import test_tabs { BrowserTab, css, wait }
import ./helpers { open_game, open_stored }
import ./rules/played { after_winning }

with test_tabs

fn is_told(tab: BrowserTab) -> Bool {
  tab.count(css(".toast"), showing: "The saved evening couldn’t be read, so a new one has begun.")
    == 1
}

test "the page says that the save couldn't be read, until a move is made" {
  tab = open_stored("\{")
  expect tab.is_visible("Evening 1") and is_told(tab)
  tab.click("Add")
  expect not is_told(tab)
  tab.reload()
  expect tab.count(css(".clauses li")) == 1 and not is_told(tab)
}

test "however a save is damaged, the player gets that evening back or is told" {
  set_time_limit(120s)
  save = json.encode(after_winning(1, evening: 52))
  cut_short = List.filled_by(4, quarters => "{save[..save.size * quarters / 4]}")
  changed = [
    save.replace(`"teeth":`, `"teeth":1`),
    save.replace(`"evening":52`, `"evening":0`),
    save.replace("bargaining", "dancing"),
    save.replace(`"teeth":`, `"hats":2,"teeth":`),
  ]

  tab = open_game()
  for text in cut_short + changed + ["null", "[]", save] {
    tab.store(:local, "game", text)
    tab.reload()
    expect is_told(tab) != tab.is_visible("Evening 52")
  }
}

test "when a save is damaged under an open tab, that plays on with the evening or tells of it" {
  had_evening = each(true, false)
  tab = if had_evening {
    open_stored(json.encode(after_winning(1, evening: 52)))
  } else {
    open_game()
  }

  is_heard = each(true, false)
  tab.store(:local, "game", "\{", is_heard: is_heard)
  if not is_heard { tab.click("Add") }
  expect is_told(tab) != had_evening and tab.is_visible("Evening 52") == had_evening
}

test "a first visit says nothing" {
  tab = open_game()
  tab.reload()
  expect tab.count(css(".toast")) == 0
}

test "the notice outlasts a wait, a reload and a draft, and once dismissed it stays away" {
  tab = open_stored("\{")
  tab.reload()
  tab.click("never happens")
  wait(10m)
  expect is_told(tab)
  tab.click(each("Dismiss", "Play on"))
  expect not is_told(tab)
  tab.reload()
  expect not is_told(tab) and tab.stored(:local, "game.unread") == "\{"
}

test "starting evening 1 afresh is a move too" {
  tab = open_stored("\{")
  tab.click("Evening 1")
  tab.type("Number of the next evening", "1")
  tab.click("Start afresh")
  expect not is_told(tab)
  tab.reload()
  expect not is_told(tab)
}

test "a move clears the notice even if it can't be saved" {
  tab = open_stored("\{")
  tab.set_storage_full(true)
  tab.click("Add")
  expect not is_told(tab) and tab.count(css(".clauses li")) == 1
}

test "a link doesn't hide the loss, which is told until it's dismissed or a move is made" {
  evening = each(1, 7)
  tab = open_stored("\{", at: "/?evening={evening}")
  expect tab.is_visible("Evening {evening}") and is_told(tab)
  tab.reload()
  expect tab.is_visible("Evening {evening}") and is_told(tab)

  tab.click(each("Dismiss", "Add"))
  expect not is_told(tab)
  tab.reload()
  expect tab.is_visible("Evening {evening}") and not is_told(tab)
  expect tab.stored(:local, "game.unread") == "\{"
}
