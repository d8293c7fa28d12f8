import test_tabs { css, open_tab }
import ./helpers { caption, offer, open_game, rehearse, say, shoot }
import ./rules/events { Ball }
import ./rules/samples { layout_for }

with test_tabs

test "the balls are drawn where the first table has them" {
  tab = open_tab("/")
  for ball in Ball.all {
    spot = layout_for(1, 1).spot(ball)
    expect tab.attribute(css(".ball.{ball.name}"), "transform")
      == "translate({spot.x.round_to(1)} {spot.y.round_to(1)})"
  }
}

test "the sound stays off once it's turned off" {
  tab = open_tab("/")
  tab.click("Sound on")
  tab.reload()
  expect tab.is_visible("Sound off")
}

test "the rules can be read while aiming, and the cue's keys do nothing meanwhile" {
  tab = open_tab("/")
  tab.click("Add")
  tab.click("Shake on it")
  tab.click("How to play")
  expect tab.is_visible("The small print")
  tab.press("s")
  tab.click("Understood")
  expect not tab.is_visible("The small print") and tab.is_visible("Shoot")
  tab.press_in(css("#billiards"), "s")
  expect not tab.is_visible("Shoot")
}

test "random clicks and keys never break the page" {
  set_time_limit(120s)
  tab = open_game()
  tab.click("Say it")
  tab.run_random_steps(80)
}

test "the first table plays as README.md shows it" {
  tab = open_game()
  say(tab, "red", "touches blue")
  expect offer(tab) == ["True in 32 of his 400 shots", "19 teeth"]
  rehearse(tab, 380)
  expect tab.name_of(css(".clauses .rehearsal-mark")) == "Held in rehearsal 1"
  tab.click("Shake on it")
  for _ in 0..2 { tab.click("+0.1°") }
  shoot(tab)
  expect caption(tab) == "Your real shot: 38.2°, 2.5 lengths"
  expect offer(tab) == ["You told him truly", "+19 teeth"]
}
