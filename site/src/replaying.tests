import test_tabs { BrowserTab, becomes_true, css, wait }
import ./helpers { caption, open_game, rehearse, say, shake_on_mixed_claim, shoot, turn_to }
import ./rules/events { Ball }

with test_tabs

fn after_mixed_claim_fails() -> BrowserTab {
  tab = open_game()
  shake_on_mixed_claim(tab)
  shoot(tab)
  tab
}

test "the events are listed in order, and each takes the table back to its moment" {
  tab = after_mixed_claim_fails()
  listed = tab.texts(css(".events li"))
  expect listed == [
    "1 White hits a cushion",
    "2 White touches blue",
    "3 Blue hits a cushion",
    "4 White is pocketed",
    "5 Blue hits a cushion",
  ]
  expect tab.attribute(css(".white.pocketed"), "transform") == "translate(3 3)"
  expect tab.count(css(".event-number")) == listed.size

  tab.click("1 White hits a cushion")
  expect tab.attribute(css(".ball.white"), "transform") == "translate(784 186.3)"
  expect tab.attribute(css(".event-number"), "transform") == "translate(784 186.3)"
  expect tab.texts(css(".event-number")) == ["1"] and tab.count(css(".mark")) == 1
}

test "the list doesn't give away what's still to come" {
  tab = open_game()
  shake_on_mixed_claim(tab)
  tab.click("Shoot")
  wait(1s)
  expect tab.texts(css(".events li")) == ["1 White hits a cushion"]
}

test "the replay can be wound back, paused and played out, and the outcome stands" {
  tab = after_mixed_claim_fails()
  ending = tab.screen()
  tab.type("Moment of the replay", "0")
  expect tab.attribute(css(".ball.white"), "transform") == "translate(345.1 186.3)"
  tab.click("Replay")
  wait(1s)
  tab.click("Pause")
  wait(8s)
  expect tab.count(css(".event-number")) == 1
  tab.click("Replay")
  wait(8s)
  expect tab.screen() == ending
}

test "the shot that he shows is marked as his, and makes even a rare claim true" {
  tab = open_game()
  say(tab, "white", "hits a cushion")
  say(tab, "green", "is pocketed")
  tab.click("Shake on it")
  shoot(tab)
  expect tab.is_visible("On my next shot…") and tab.count(css(".held")) == 1
  tab.click("Watch him make it come true")
  wait(8s)
  expect tab.is_visible("On one of his shots…") and tab.count(css(".held")) == 2
}

test "he has no shot to show for a claim that he has never seen" {
  tab = open_game()
  say(tab, "red", "moves")
  say(tab, "red", "moves", timing: "never happens")
  tab.click("Shake on it")
  shoot(tab)
  expect tab.is_visible("Your claim failed") and not tab.is_visible("Watch him make it come true")
}

test "he shows a shot that makes a failed claim true, but the next table shows the player's" {
  tab = after_mixed_claim_fails()
  tab.click("Watch him make it come true")
  wait(8s)
  expect tab.count(css(".held")) == 3 and not tab.is_visible("Your claim failed")
  expect not tab.has_text(css(".remark"), "that was not so")
  tab.click("Back to your shot")
  wait(8s)
  expect tab.count(css(".failed")) == 1 and tab.is_visible("Your claim failed")
  expect tab.has_text(css(".remark"), "that was not so")

  tab.click("Watch him make it come true")
  tab.click("Next table")
  expect tab.is_visible("On my next shot…") and tab.count(css(".trails")) == 0
}

test "the page says whose shot is on show, with its direction and power" {
  tab = open_game()
  say(tab, "red", "touches blue")
  tab.click("Shake on it")
  expect caption(tab) == "Lining up"
  tab.click("+1°")
  tab.click("Shoot")
  expect caption(tab) == "Your real shot: 1.0°, 2.5 lengths"
  wait(8s)
  tab.click("Watch him make it come true")
  expect caption(tab) == "His shot: 32.6°, 4.4 lengths"
  tab.reload()
  expect caption(tab) == "Your real shot: 1.0°, 2.5 lengths"
}

fn places(tab: BrowserTab) -> List<Text?> {
  Ball.all.map(ball => tab.attribute(css(".ball.{ball.name}"), "transform"))
}

test "once white is in its pocket, one press of Replay rolls it there from its spot" {
  tab = open_game()
  spots = places(tab)
  say(tab, "white", "is pocketed")
  tab.click("Shake on it")
  turn_to(tab, 750)
  shoot(tab)
  expect tab.texts(css(".events li")) == ["1 White is pocketed"]
  if each(true, false) {
    tab.click("1 White is pocketed")
  } else {
    tab.type("Moment of the replay", "100")
  }

  // The whole roll takes a fifth of a second.
  tab.set_frame_rate(60)
  tab.click("Replay")
  expect places(tab) == spots and tab.is_visible("Pause")
  expect becomes_true(1s, () => places(tab) != spots) and tab.count(css(".white.pocketed")) == 0
  wait(8s)
  expect tab.count(css(".white.pocketed")) == 1 and tab.is_visible("Replay")
}

test "Replay plays on from an event that leaves a ball rolling" {
  tab = open_game()
  rehearse(tab, 382)
  listed = tab.texts(css(".events li"))
  expect listed.size == 7
  tab.click(listed[2])
  picked = places(tab)
  tab.click("Replay")
  expect places(tab) == picked
  expect becomes_true(1s, () => places(tab) != picked) and tab.count(css(".event-number")) >= 3
}

// From each event and along the slider, Replay plays on, unless the balls are where they end up.
fn replay_from_everywhere(tab: BrowserTab, spots: List<Text?>) {
  wait(8s)
  ending = places(tab)
  events = tab.texts(css(".events li"))
  for moment in events + ["0", "100", "199", "200"] {
    if events.has(moment) { tab.click(moment) } else { tab.type("Moment of the replay", moment) }
    picked = places(tab)
    tab.click("Replay")
    expect places(tab) == if picked == ending { spots } else { picked }
    expect tab.is_visible("Pause")
  }

  wait(8s)
  expect places(tab) == ending
}

test "from any moment of any kind of shot, one press of Replay sets a ball rolling" {
  set_time_limit(120s)
  tab = open_game()
  spots = places(tab)

  // White drops at once at 75.0°, and in his shot. In the others a ball rolls to the very end.
  for angle in [750, 382] {
    rehearse(tab, angle)
    replay_from_everywhere(tab, spots)
  }

  say(tab, "white", "is pocketed")
  say(tab, "white", "touches a ball", timing: "never happens")
  tab.click("Shake on it")
  turn_to(tab, 0)
  for control in ["Shoot", "Watch him make it come true"] {
    tab.click(control)
    replay_from_everywhere(tab, spots)
  }

  tab.click("Practice")
  turn_to(tab, 750)
  tab.click("Practice shot")
  replay_from_everywhere(tab, spots)
}

test "picking a rehearsal as it's replayed begins it again, and turning the cue clears it away" {
  tab = open_game()
  spots = places(tab)
  rehearse(tab, 382)
  tab.click("Replay")
  wait(2s)
  expect tab.count(css(".event-number")) > 0
  tab.click("Replay rehearsal 1: 38.2°, 2.5 lengths")
  expect places(tab) == spots and tab.count(css(".event-number")) == 0
  wait(1s)
  expect places(tab) != spots and tab.is_visible("Pause")

  tab.click("+1°")
  expect caption(tab) == "Lining up" and tab.count(css(".trails, .events")) == 0
  expect tab.texts(css(".direction output")) == ["39.2°"] and tab.is_visible("2 rehearsals left")
}
