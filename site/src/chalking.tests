// He won't pay for a copy of a rehearsal.
import test_tabs { BrowserTab, css, wait }
import ./helpers { offer, open_game, open_saved, rehearse, say, shoot, turn_to }
import ./rules/played { after_rehearsing, after_winning, white_drops }

with test_tabs

const rule = "Your real shot must be at least 0.2° from each chalk line."

fn expect_refused(tab: BrowserTab, angle: Int, rehearsal: Int) {
  turn_to(tab, angle)
  save = tab.stored(:local, "game")
  tab.press("s")
  tab.press("shift+s")
  expect tab.is_disabled("Shoot") and tab.stored(:local, "game") == save
  expect tab.texts(css(".barred")) == ["Too near rehearsal {rehearsal}"]
}

test "the real shot is refused on his chalk, at any power and after a reload, and taken between" {
  set_time_limit(120s)
  tab = open_saved(after_rehearsing([378]))
  rehearse(tab, 382)
  say(tab, "red", "touches blue")
  tab.click("Shake on it")
  expect tab.texts(css(".direction output")) == ["38.2°"]
  expect tab.has_text(css(".remark"), "the chalk stays")
  for (angle, rehearsal) in [(382, 2), (381, 2), (379, 1)] { expect_refused(tab, angle, rehearsal) }
  tab.type("Power", "40")
  expect_refused(tab, 379, 1)
  tab.reload()
  expect_refused(tab, 379, 1)

  tab.click("+0.1°")
  expect not tab.has_text(css(".cue-panel"), "Too near")
  shoot(tab)
  expect offer(tab) == ["You told him truly", "+19 teeth"]
  tab.click("Next table")
  expect tab.is_visible("3 rehearsals left") and tab.count(css(".chalk")) == 0
}

test "his chalk reaches around the circle, and he hasn't paid for a rehearsal" {
  tab = open_game()
  rehearse(tab, 0)
  expect tab.count(css(".events li")) == 5 and tab.is_visible("4 White is pocketed")
  say(tab, "white", "is pocketed")
  tab.click("Shake on it")
  expect tab.texts(css(".offer strong")) == ["7 teeth"]
  for angle in [3599, 0, 1] { expect_refused(tab, angle, 1) }
  turn_to(tab, 3598)
  expect tab.is_enabled("Shoot")

  turn_to(tab, 2)
  shoot(tab)
  expect tab.count(css(".events li")) == 4 and tab.is_visible("Your claim failed")
  tab.click("Next table")
  say(tab, "white", "is pocketed")
  expect tab.texts(css(".offer strong")) == ["8 teeth"]
}

test "of two rehearsals that are too near, the page names the earlier" {
  tab = open_saved(after_rehearsing([900, 11, 10]))
  tab.click("Add")
  tab.click("Shake on it")
  expect_refused(tab, 10, 2)
}

test "each rehearsed direction is chalked from white, and stays on the cloth" {
  tab = open_saved(after_rehearsing([0, 900, 2700]))
  expect tab.texts(css(".chalk")) == ["1", "2", "3"]
  for index, end in ["665.1,186.3", "345.1,400", "345.1,0"] {
    expect tab.attribute(css(".chalk:nth-child({index + 1}) polyline"), "points")
      == "345.1,186.3 {end}"
  }
}

test "he explains his chalk at the first rehearsal, whatever else he has to say" {
  tab = open_saved(after_winning(1, opening: [white_drops]))
  (timing, opinion) = each(("", ""), ("never happens", " times"), ("happens", "seen that one."))
  if timing != "" { say(tab, "white", "is pocketed", timing: timing) }
  expect not tab.has_text(css(".remark"), rule)
  tab.click("Rehearse")
  wait(8s)
  expect tab.has_text(css(".remark"), rule) and tab.has_text(css(".remark"), opinion)
  expect tab.has_text(css(".cue-panel"), "at least 0.2°")
}
