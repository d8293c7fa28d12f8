import test_tabs { css, open_tab }
import ./helpers { open_game }
import ./rules/events { Ball }
import ./rules/samples { layout_for }

with test_tabs

test "the balls are drawn where the first table has them" {
  tab = open_tab("/")
  for ball in Ball.all {
    spot = layout_for(1, 1).spot(ball)
    expect tab.attribute(css(".ball.{ball.name}"), "transform")
      == "translate({spot.x.round_to(1)} {spot.y.round_to(1)})"
  }
}

test "the sound stays off once it's turned off" {
  tab = open_tab("/")
  tab.click("Sound on")
  tab.reload()
  expect tab.is_visible("Sound off")
}

test "the rules can be read while aiming, and the cue's keys do nothing meanwhile" {
  tab = open_tab("/")
  tab.click("Add")
  tab.click("Shake on it")
  tab.click("How to play")
  expect tab.is_visible("The small print")
  tab.press("s")
  tab.click("Understood")
  expect not tab.is_visible("The small print") and tab.is_visible("Shoot")
  tab.press_in(css("#billiards"), "s")
  expect not tab.is_visible("Shoot")
}

test "random clicks and keys never break the page" {
  set_time_limit(120s)
  tab = open_game()
  tab.click("Say it")
  tab.run_random_steps(80)
}
