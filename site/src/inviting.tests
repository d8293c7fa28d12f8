// The evening's account gives a link to send to a friend.
import json
import test_tabs { BrowserTab, css, wait }
import ./helpers {
  choose_evening, notices, open_game, open_saved, rehearse, say, shoot, tally, turn_to,
}
import ./rules/game { Game }
import ./rules/played { after_winning }
import ./state/copying { Copier }

with test_tabs

// Where a test's tabs are served.
const site = "https://page.test"

// A browser that won't copy.
type LockedClipboard {}

LockedClipboard is Copier {
  fn write(self, _text: Str) -> Copier.write { :refused }
}

fn shown_link(tab: BrowserTab) -> Text { tab.texts(css(".invitation p"))[0] }

test "the link is to the evening being played, and gives a friend nothing else" {
  set_time_limit(120s)
  tab = open_game(at: "/?evening=7")
  say(tab, "white", "is pocketed")
  tab.click("Shake on it")
  turn_to(tab, 1180)
  shoot(tab)
  tab.click("Next table")
  tab.click("Add")
  rehearse(tab, 1180)
  save = tab.stored(:local, "game")

  choose_evening(tab, 52)
  expect notices(tab).is_empty() and tab.copied() is none
  tab.click("Copy a link")
  link = shown_link(tab)
  expect tab.copied() == link and link == "{site}/?evening=7"
  expect notices(tab) == ["The link was copied."]
  expect tally(tab) == ["Table 2 of 8", "9 teeth"] and tab.stored(:local, "game") == save

  friend = open_game(browser: "friend", at: link[site.size..])
  expect friend.is_visible("Evening 7") and tally(friend) == ["Table 1 of 8", "0 teeth"]
  expect friend.count(css(".clauses li")) == 0 and friend.is_visible("3 rehearsals left")
}

test "the link keeps the page's path, and drops the rest of its address" {
  // test/folders.mjs tries this in folders, where a test's tab can't load the page.
  path = each("/", "/my%20crocodile", "/index.html")
  tab = open_saved(Game(52), at: "{path}{each("?from=chat#top", "?from=chat&evening=52")}")
  tab.click("Evening 52")
  tab.click("Copy a link")
  expect tab.copied() == "{site}{path}?evening=52"
}

test "copying saves nothing, and doesn't begin the evening that's in the field" {
  tab = open_game()
  tab.click("Evening 1")
  tab.click("Copy a link")
  expect shown_link(tab) == "{site}/?evening=1" and tab.stored_keys(:local).is_empty()
}

test "the link follows an evening that another tab has begun" {
  tab = open_game()
  tab.click("Evening 1")
  tab.store(:local, "game", json.encode(Game(7)))
  tab.click("Copy a link")
  expect tab.copied() == shown_link(tab) and shown_link(tab) == "{site}/?evening=7"
}

test "a browser that won't copy says so" with Copier = LockedClipboard {} {
  tab = open_game(at: "/?evening=9999")
  tab.click("Evening 9999")
  tab.click("Copy a link")
  expect notices(tab) == ["The browser wouldn’t copy the link, so copy it by hand."]
  expect shown_link(tab) == "{site}/?evening=9999" and tab.copied() is none
}

test "the whole link and what's said of it fit the narrowest phone"
    with Copier = LockedClipboard {} {
  game = after_winning(each(0, 8), evening: 9999)
  tab = open_saved(game, at: "/{"crocodile".repeat(each(0, 12))}")
  tab.resize(320, 568)
  tab.click("Evening 9999")
  tab.click("Copy a link")
  wait(1s)
  expect notices(tab).size == 1 and shown_link(tab).ends_with("?evening=9999")
  expect not tab.overflows_horizontally(css("dialog, .reckoning, .invitation, .invitation p, form"))
  sheet = tab.bounding_box(css("dialog"))
  toast = tab.bounding_box(css(".toast"))
  expect toast.x >= 0.0 and toast.x + toast.width <= 320.0 and toast.y + toast.height <= 568.0
  for box in tab.bounding_boxes(css(".invitation :is(button, p)")) {
    expect box.x >= sheet.x and box.x + box.width <= sheet.x + sheet.width
    expect box.y >= sheet.y and box.y + box.height <= sheet.y + sheet.height
  }
}

test "the rules tell of the link" {
  tab = open_game()
  tab.click("How to play")
  expect tab.has_text(css(".help"), "press “Copy a link”. It carries only the evening’s number.")
}
