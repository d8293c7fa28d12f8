import test_tabs { BrowserTab, css, wait }
import ./helpers { aim_at, open_game, say, shoot }
import ./views/aiming { CueMove, cue_keys }

with test_tabs

fn open_aiming(browser: Str = "tab") -> BrowserTab {
  tab = open_game(browser: browser)
  say(tab, "white", "hits a cushion")
  tab.click("Shake on it")
  tab
}

fn direction(tab: BrowserTab) -> F64 {
  tab.texts(css(".direction output"))[0].replace("°", "").to_float() else panic("not a number")
}

test "the aim carries over into the handshake, and there's no changing the claim after it" {
  tab = open_game()
  expect tab.is_disabled("Shake on it") and tab.count(css(".guide")) == 1
  aim_at(tab, 345.0, 390.0)
  tab.press("up")
  tab.click("+1°")
  aimed = direction(tab)
  expect aimed.is_near(91.0, 0.5)
  tab.click("Add")
  expect tab.count(css(".clauses button")) == 1
  tab.click("Shake on it")
  expect tab.count(css(".clauses button")) == 0 and tab.count(css(".guide")) == 1
  expect direction(tab) == aimed and tab.is_visible("rolls 2.6 table lengths")
}

test "the cue follows a drag, and stays where it's let go" {
  tab = open_aiming()
  tab.point_at(css("#billiards"), 345.1, 390.0)
  tab.pointer_down()
  expect direction(tab).is_near(90.0, 0.5)
  tab.point_at(css("#billiards"), 195.1, 36.3)
  tab.pointer_up()
  tab.point_at(css("#billiards"), 700.0, 200.0)
  expect direction(tab).is_near(225.0, 0.5)
}

test "an interrupted touch takes no shot" {
  tab = open_aiming()
  tab.finger_down(css("#billiards"), 345.1, 390.0)
  tab.cancel_touch()
  expect tab.is_enabled("Shoot") and direction(tab).is_near(90.0, 0.5)
}

test "keys and buttons adjust the shot, and the angle wraps around" {
  tab = open_aiming()
  for key in ["left", "shift+right", "up", "up", "down"] { tab.press(key) }
  expect direction(tab) == 359.1 and tab.is_visible("rolls 2.6 table lengths")
  for button in ["+1°", "+1°", "−1°", "+0.1°", "+0.1°", "−0.1°"] { tab.click(button) }
  expect direction(tab) == 0.2
  expect tab.attribute(css(".cue"), "transform")?.contains("rotate(0.2)") == true
}

test "the guide stops a little after the first event" {
  tab = open_aiming()
  expect tab.attribute(css(".guide polyline.white"), "points")
    == "345.1,186.3 784,186.3 707.5,186.3"
  expect tab.count(css(".ghost-ball")) == 1
}

test "white rolls as far as the page says" {
  tab = open_aiming()
  tab.type("Power", "10")
  expect tab.is_visible("rolls 1.0 table lengths")
  shoot(tab)

  // It rolls 438.9 to the cushion, and comes back 85% of the other 361.1.
  expect tab.attribute(css(".ball.white"), "transform") == "translate(477.1 186.3)"
  expect tab.attribute(css(".trails .white"), "points") == "345.1,186.3 784,186.3 477.1,186.3"
}

test "reloading in the middle of a shot doesn't give another" {
  tab = open_aiming()
  tab.click("Shoot")
  wait(1s)
  tab.reload()
  expect not tab.is_visible("Shoot") and tab.count(css(".trails")) == 1
}

test "a double click on the handshake doesn't shoot" {
  tab = open_game()
  tab.click("Add")
  tab.double_click("Shake on it")
  expect tab.is_visible("Shoot")
}

test "Shift+S shoots" {
  tab = open_game()
  tab.double_click("Say it")
  tab.click("Shake on it")
  tab.press("shift+s")
  expect tab.is_visible("At stake")
}

fn open_ready_for(move: CueMove, browser: Str) -> BrowserTab {
  if move != :rehearse { return open_aiming(browser: browser) }
  tab = open_game(browser: browser)
  tab.focus(css("#billiards"))
  tab
}

test "Shift makes a turn fine, and makes no difference to the cue's other keys" {
  set_time_limit(120s)
  for command in cue_keys.filter(it => it.id is not :turn(_)) {
    plain = open_ready_for(command.id, "plain-{command.keys}")
    shifted = open_ready_for(command.id, "shifted-{command.keys}")
    before = plain.screen()
    plain.press(command.keys)
    shifted.key_down("shift")
    shifted.press(command.keys)
    wait(8s)
    expect plain.screen() != before and shifted.screen() == plain.screen()
  }
}
