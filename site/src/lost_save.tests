// A save that can't be read gives way to evening 1, and the player has to be told.
import json
import test_tabs { css, wait }
import ./helpers { notices, open_game, open_saved, open_stored, question, start_afresh }
import ./rules/game { Game }
import ./rules/played { after_winning }

with test_tabs

const lost = "The saved evening couldn’t be read, so a new one has begun."

test "the page says that the save couldn't be read, until a move is made" {
  tab = open_stored("\{")
  expect tab.is_visible("Evening 1") and notices(tab) == [lost]
  tab.click("Add")
  expect notices(tab).is_empty()
  tab.reload()
  expect tab.count(css(".clauses li")) == 1 and notices(tab).is_empty()
}

test "however a save is damaged, the player gets that evening back or is told" {
  set_time_limit(120s)
  save = json.encode(after_winning(1, evening: 52))
  cut_short = List.filled_by(4, quarters => "{save[..save.size * quarters / 4]}")
  changed = [
    save.replace(`"teeth":`, `"teeth":1`),
    save.replace(`"evening":52`, `"evening":0`),
    save.replace("bargaining", "dancing"),
    save.replace(`"teeth":`, `"hats":2,"teeth":`),
  ]

  tab = open_game()
  for text in cut_short + changed + ["null", "[]", save] {
    tab.store(:local, "game", text)
    tab.reload()
    expect notices(tab) == if tab.is_visible("Evening 52") { [] } else { [lost] }
  }
}

test "when a save is damaged under an open tab, that plays on with the evening or tells of it" {
  had_evening = each(true, false)
  tab = if had_evening {
    open_stored(json.encode(after_winning(1, evening: 52)))
  } else {
    open_game()
  }

  is_heard = each(true, false)
  tab.store(:local, "game", "\{", is_heard: is_heard)
  if not is_heard { tab.click("Add") }
  expect notices(tab) == if had_evening { [] } else { [lost] }
  expect tab.is_visible("Evening 52") == had_evening
}

test "a first visit says nothing" {
  tab = open_game()
  tab.reload()
  expect notices(tab).is_empty()
}

test "the notice outlasts a wait, a reload and a draft, and once dismissed it stays away" {
  tab = open_stored("\{")
  tab.reload()
  tab.click("never happens")
  wait(10m)
  expect notices(tab) == [lost]
  tab.click(each("Dismiss", "Play on"))
  expect notices(tab).is_empty()
  tab.reload()
  expect notices(tab).is_empty() and tab.stored(:local, "game.unread") == "\{"
}

test "starting evening 1 afresh is a move too" {
  tab = open_stored("\{")
  start_afresh(tab, 1)
  expect notices(tab).is_empty()
  tab.reload()
  expect notices(tab).is_empty()
}

test "a move clears the notice even if it can't be saved" {
  tab = open_stored("\{")
  tab.set_storage_full(true)
  tab.click("Add")
  expect notices(tab).is_empty() and tab.count(css(".clauses li")) == 1
}

test "a link doesn't hide the loss, which is told until it's dismissed or a move is made" {
  evening = each(1, 7)
  tab = open_stored("\{", at: "/?evening={evening}")
  expect tab.is_visible("Evening {evening}") and notices(tab) == [lost]
  tab.reload()
  expect tab.is_visible("Evening {evening}") and notices(tab) == [lost]

  tab.click(each("Dismiss", "Add"))
  expect notices(tab).is_empty()
  tab.reload()
  expect tab.is_visible("Evening {evening}") and notices(tab).is_empty()
  expect tab.stored(:local, "game.unread") == "\{"
}

test "a link that names no evening is told of too, and Play on ends only the notice of the loss" {
  refusal = "That link names no evening."
  tab = open_stored("oops", at: "/?evening=0")
  expect tab.is_visible("Evening 1") and notices(tab) == [refusal, lost]
  tab.click("Play on")
  expect notices(tab) == [refusal]
  tab.reload()
  expect notices(tab).is_empty()
}

test "a second tab tells of a loss under a link too, and a move there ends that in both" {
  first = open_stored("oops", at: "/?evening=7")
  second = open_game()
  for tab in [first, second] {
    expect tab.is_visible("Evening 7") and notices(tab) == [lost]
  }

  second.click("Add")
  for tab in [first, second] { expect notices(tab).is_empty() }
  first.reload()
  expect notices(first).is_empty()
}

test "a second link doesn't hide the loss either" {
  tab = open_stored("oops", at: "/?evening=7")
  tab.visit("/?evening=52")
  expect tab.is_visible("Evening 52") and question(tab).is_empty() and notices(tab) == [lost]
  tab.reload()
  expect tab.is_visible("Evening 52") and notices(tab) == [lost]
}

test "a loss that an earlier release saved under a link is still told" {
  tab = open_saved(Game(7))
  tab.store(:local, "lost_under_link", "true")
  tab.reload()
  expect notices(tab) == [lost]
}
