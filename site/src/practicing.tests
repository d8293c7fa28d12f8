// After the verdict the player may shoot as often as they like, and none of it counts.
import test_tabs { BrowserTab, css, wait }
import ./helpers { caption, is_saved, offer, open_game, open_saved, say, shoot, tally, turn_to }
import ./rules/clauses { Clause, Feat }
import ./rules/played { after_rehearsing, after_winning }
import ./rules/shot { Shot }

with test_tabs

fn take_practice_shot(tab: BrowserTab, angle: Int) {
  turn_to(tab, angle)
  tab.click("Practice shot")
  wait(8s)
}

// The claim "red touches blue" has failed at 37.0°, after a rehearsal at 38.0° in which it held.
fn open_near_miss() -> BrowserTab {
  var game = after_rehearsing([380])
  game.add_clause(Clause.happens(Feat { ball: :red, deed: :touches(:blue) }))
  game.shake()
  game.shoot(Shot { angle: 370, power: 25 })
  open_saved(game)
}

test "a practice shot is shown as one and marked against the claim, and changes nothing" {
  set_time_limit(120s)
  tab = open_game()
  say(tab, "red", "touches blue")
  tab.click("Shake on it")
  turn_to(tab, 750)
  shoot(tab)
  expect tab.is_visible("Your claim failed")
  save = tab.stored(:local, "game")
  tab.click("Watch him make it come true")
  expect caption(tab) == "His shot: 32.6°, 4.4 lengths"

  tab.click("Practice")
  expect caption(tab) == "Lining up a practice shot" and tab.count(css(".mark")) == 0
  take_practice_shot(tab, 380)
  expect caption(tab) == "Practice shot: 38.0°, 2.5 lengths" and tab.is_visible("In practice…")
  expect tab.name_of(css(".mark")) == "True" and not tab.is_visible("Your claim failed")
  expect not tab.has_text(css(".remark"), "that was not so")
  expect tab.texts(css(".tally strong")) == ["0 teeth"] and tab.stored(:local, "game") == save
  tab.click("Evening 1")
  expect tab.texts(css(".rounds del")) == ["Red touches blue."]

  tab.reload()
  expect caption(tab) == "Your real shot: 75.0°, 2.5 lengths"
  expect tab.is_visible("Your claim failed")
  tab.click("Next table")
  say(tab, "red", "touches blue")
  expect offer(tab) == ["True in 31 of his 400 shots", "19 teeth"]
}

test "practice may go in any direction, any number of times, from the original spots" {
  tab = open_near_miss()
  tab.click("Practice")
  expect tab.count(css(".chalk, .rehearsals")) == 0
  for (angle, mark) in [(0, "False"), (380, "True"), (370, "False"), (380, "True")] {
    turn_to(tab, angle)
    expect tab.attribute(css(".ball.white"), "transform") == "translate(345.1 186.3)"
    tab.press("s")
    wait(5s)
    expect tab.name_of(css(".mark")) == mark
  }
}

test "the player can always go back to the real shot" {
  tab = open_near_miss()
  real = tab.screen()
  tab.click("Practice")
  tab.click("+1°")
  rolled = each(none, some(1s), some(8s))
  if rolled is some(time) {
    tab.click("Practice shot")
    wait(time)
  }

  tab.click("Back to your shot")
  wait(8s)
  expect tab.screen() == real
}

test "there's no practice until the verdict has been shown and the player asks for it" {
  tab = open_game()
  tab.click("Add")
  tab.click("Shake on it")
  tab.press("s")
  for is_judged in [false, true] {
    for key in ["right", "s", "r"] { tab.press_in(css("#billiards"), key) }
    expect caption(tab) == "Your real shot: 0.0°, 2.5 lengths"
    expect tab.is_visible("Practice") == is_judged
    wait(8s)
  }
}

test "a win can be practiced too, even at the last table, and a miss takes nothing back" {
  game = after_winning(8)
  tab = open_saved(game)
  tab.click("Practice")
  take_practice_shot(tab, 0)
  expect tab.count(css(".failed")) > 0 and not tab.is_visible("You told him truly")
  expect is_saved(tab, game) and tab.is_visible("Say goodnight")
}

test "leaving the table ends a practice shot that's still rolling" {
  tab = open_near_miss()
  tab.click("Practice")
  tab.click("Practice shot")
  wait(1s)
  tab.click("Next table")
  expect caption(tab) == "Lining up" and tab.count(css(".trails")) == 0
}

test "the next table keeps the cue where practice left it, and the draft" {
  set_time_limit(120s)
  tab = open_game()
  say(tab, "white", "is pocketed")
  tab.click("Shake on it")
  turn_to(tab, 750)
  tab.type("Power", "30")
  shoot(tab)
  expect offer(tab) == ["You told him truly", "+7 teeth"]

  tab.click("Practice")
  turn_to(tab, 382)
  tab.click("Practice shot")
  wait(1s)
  expect caption(tab) == "Practice shot: 38.2°, 3.0 lengths" and tab.is_visible("Pause")
  tab.click("Next table")
  expect tally(tab) == ["Table 2 of 8", "7 teeth"]
  expect tab.texts(css(".direction output")) == ["38.2°"] and tab.value("Power") == "30"
  expect tab.texts(css(".draft .sentence")) == ["White is pocketed"]
  expect tab.texts(css(".draft small")) == ["Wouldn’t raise his offer."]
}
