import test_tabs { BrowserTab, css, wait }
import ./helpers {
  caption, is_saved, notices, offer, open_game, open_saved, open_stored, rehearse, say, shoot,
  turn_to,
}
import ./rules/belongings { Belonging }
import ./rules/played { after_rehearsing, after_winning }
import ./rules/samples { samples_for }

with test_tabs

fn listed(tab: BrowserTab) -> List<Text> { tab.texts(css(".rehearsals li")) }
fn left(tab: BrowserTab) -> List<Text> { tab.texts(css(".left")) }
fn events(tab: BrowserTab) -> List<Text> { tab.texts(css(".events li")) }

test "a rehearsal rolls with its own events, pays nothing, and changes no offer" {
  tab = open_game()
  dare = tab.texts(css(".dare"))
  expect left(tab) == ["3 rehearsals left"] and listed(tab).is_empty()
  rehearse(tab, 378)
  expect caption(tab) == "Rehearsal 1: 37.8°, 2.5 lengths"
  expect events(tab).size == 7 and events(tab)[6] == "7 Red touches blue"
  rehearse(tab, 382)
  expect events(tab).size == 7 and events(tab)[5] == "6 Red touches blue"
  expect left(tab) == ["1 rehearsal left"] and tab.texts(css(".tally strong")) == ["0 teeth"]
  expect tab.texts(css(".dare")) == dare

  say(tab, "red", "touches blue")
  expect offer(tab) == ["True in 32 of his 400 shots", "19 teeth"]
}

// The marks of the clauses that this selects, as a screen reader says them.
fn marks(tab: BrowserTab, clause: Str) -> List<Text> {
  count = tab.count(css("{clause} .rehearsal-mark"))
  List.filled_by(count, at => tab.name_of(css("{clause} .rehearsal-mark:nth-of-type({at + 1})")))
}

test "each clause and the draft show how every rehearsal went, as the claim changes" {
  tab = open_saved(after_rehearsing([378, 382]))
  say(tab, "red", "touches blue")
  expect marks(tab, ".clauses") == ["Held in rehearsal 1", "Held in rehearsal 2"]
  tab.click("Ball: blue")
  tab.type("What it does", "hits a cushion")
  expect marks(tab, ".draft") == ["Failed in rehearsal 1", "Held in rehearsal 2"]

  tab.click("never happens")
  tab.click("Add")
  tab.click("Remove: red touches blue")
  expect marks(tab, ".clauses") == ["Held in rehearsal 1", "Failed in rehearsal 2"]

  // They stand through the handshake and a replay, and go at the real shot.
  tab.click("Shake on it")
  tab.click("Replay rehearsal 2: 38.2°, 2.5 lengths")
  expect marks(tab, ".clauses") == ["Held in rehearsal 1", "Failed in rehearsal 2"]
  expect tab.count(css(".mark")) == 0
  tab.click("+1°")
  tab.click("Shoot")
  expect marks(tab, ".clauses").is_empty()
}

test "a rehearsal's marks wait for its first roll to settle them" {
  tab = open_saved(after_rehearsing([750]))
  say(tab, "white", "hits a cushion")
  say(tab, "green", "is pocketed", timing: "never happens")
  tab.click("Ball: blue")
  tab.type("What it does", "moves")
  tab.click("Rehearse")

  // White hits a cushion and then blue, and green stays where it is.
  rows = [".clauses li:first-child", ".clauses li:last-child", ".draft"]
  for (pause, expected) in [
    (0s, ["Not settled yet", "Not settled yet", "Not settled yet"]),
    (1s, ["Held", "Not settled yet", "Not settled yet"]),
    (2s, ["Held", "Not settled yet", "Failed"]),
    (3s, ["Held", "Held", "Failed"]),
  ] {
    wait(pause)
    for at, row in rows { expect marks(tab, row)[1] == "{expected[at]} in rehearsal 2" }
    expect marks(tab, rows[0])[0] == "Failed in rehearsal 1"
  }
}

test "a rehearsal at a later table is marked by what it does on that table" {
  var game = after_winning(1, evening: 52)
  samples = samples_for(52, 2)
  for drops in [true, false, true] {
    fresh = samples.filter(it => not game.rehearsals.has(it.shot))
    game.rehearse(fresh.filter(it => it.events.has(:pocketing(:red)) == drops)[0].shot)
  }

  tab = open_saved(game)
  tab.type("What it does", "is pocketed")
  expect marks(tab, ".draft")
    == ["Held in rehearsal 1", "Failed in rehearsal 2", "Held in rehearsal 3"]
}

test "going on aiming puts the balls back on their spots, and his trails on the cloth" {
  tab = open_game()
  rehearse(tab, 0)
  expect tab.count(css(".white.pocketed")) == 1 and tab.count(css(".cue, .guide")) == 0
  expect not tab.is_visible(css(".sample-trails"))

  way = each("Back to aiming", "+0.1°", "Power", "left")
  match way {
    "Power" => tab.type("Power", "30")
    "left" => tab.press("left")
    else => tab.click(way)
  }

  expect caption(tab) == "Lining up" and events(tab).is_empty()
  expect tab.attribute(css(".ball.white"), "transform") == "translate(345.1 186.3)"
  expect tab.is_visible(css(".sample-trails")) and tab.count(css(".cue, .guide")) == 2
}

test "a first roll can't be skipped, and its list doesn't give away what's to come" {
  tab = open_game()
  tab.click("Add")
  tab.press_in(css("#billiards"), "r")
  wait(1s)
  for key in ["r", "right", "up", "r"] { tab.press(key) }
  expect events(tab) == ["1 White hits a cushion"] and left(tab) == ["2 rehearsals left"]
  expect caption(tab) == "Rehearsal 1: 0.0°, 2.5 lengths" and not tab.is_visible("Pause")
  waiting = ["Replay rehearsal 1: 0.0°, 2.5 lengths", "Back to aiming", "+1°", "Shake on it"]
  for control in waiting { expect tab.is_disabled(control) }
  wait(7s)
  for control in waiting { expect tab.is_enabled(control) }
  expect events(tab).size == 5 and tab.is_visible("Replay")
}

test "a rehearsal is spent as it's struck, and a repeat or a replay spends nothing" {
  set_time_limit(120s)
  tab = open_game()
  turn_to(tab, 378)
  tab.double_click("Rehearse")
  expect events(tab).is_empty()
  wait(8s)
  tab.click("Rehearse")
  expect left(tab) == ["2 rehearsals left"] and tab.is_visible("Pause")
  tab.type("Power", "40")
  rehearse(tab, 378)
  expect left(tab) == ["1 rehearsal left"] and events(tab).size == 10

  tab.type("Power", "25")
  turn_to(tab, 750)
  tab.click("Rehearse")
  wait(200ms)
  tab.reload()
  for shown in [open_game(), tab] {
    expect listed(shown) == ["1 37.8°, 2.5 lengths", "2 37.8°, 4.0 lengths", "3 75.0°, 2.5 lengths"]
    expect left(shown) == ["0 rehearsals left"] and shown.is_disabled("Rehearse")
    shown.press_in(css("#billiards"), "r")
    expect caption(shown) == "Lining up"
  }

  tab.click("Replay rehearsal 2: 37.8°, 4.0 lengths")
  expect caption(tab) == "Rehearsal 2: 37.8°, 4.0 lengths" and events(tab).size == 10
  expect tab.texts(css(".direction output")) == ["37.8°"] and tab.value("Power") == "40"
  wait(8s)
  tab.click("Rehearse")
  expect tab.is_visible("Pause") and tab.count(css(".event-number")) == 0
}

test "after the handshake there are no more, but they can be replayed until the real shot" {
  tab = open_saved(after_rehearsing([378]))
  tab.click("Add")
  tab.click("Shake on it")
  tab.press("r")
  expect not tab.is_visible("Rehearse") and caption(tab) == "Lining up"
  expect listed(tab) == ["1 37.8°, 2.5 lengths"]
  tab.click("Replay rehearsal 1: 37.8°, 2.5 lengths")
  expect events(tab).size == 7
  tab.click("+1°")
  shoot(tab)
  expect listed(tab).is_empty() and caption(tab) == "Your real shot: 38.8°, 2.5 lengths"
}

test "two tabs share the three rehearsals" {
  first = open_saved(after_rehearsing([10, 20]))
  second = open_game()
  second.click("+0.1°")
  first.click("Rehearse")
  second.press_in(css("#billiards"), "r")
  wait(8s)
  expect listed(first) == ["1 1.0°, 2.5 lengths", "2 2.0°, 2.5 lengths", "3 0.0°, 2.5 lengths"]
  expect listed(second) == listed(first) and caption(second) == "Lining up"
}

test "there are none once the evening is over" {
  var game = after_winning(6)
  for thing in Belonging.all { game.buy(thing) }
  tab = open_saved(game)
  tab.click("Back to the table")
  tab.press_in(css("#billiards"), "r")
  expect left(tab) == ["0 rehearsals left"] and tab.is_disabled("Rehearse")
  expect is_saved(tab, game)
}

// The last release wrote these two.
const bargaining_save = `{"evening":1,"table_number":2,"stage":"bargaining","clauses":[],`
  + `"rounds":[{"clauses":[{"happens":{"ball":"white","deed":"drops"}}],"price":7,`
  + `"shot":{"angle":750,"power":25},"verdict":"upheld"}],"returned":[],"teeth":7}`

const handshake_save = `{"evening":1,"table_number":1,"stage":{"aiming":7},`
  + `"clauses":[{"happens":{"ball":"white","deed":"drops"}}],"rounds":[],"returned":[],"teeth":0}`

test "an old save that's still bargaining has three rehearsals" {
  tab = open_stored(bargaining_save)
  expect notices(tab).is_empty() and tab.is_visible("Table 2 of 8")
  expect left(tab) == ["3 rehearsals left"] and tab.is_enabled("Rehearse")
}

test "an old save's handshake has no rehearsal to take, and its shot is paid" {
  tab = open_stored(handshake_save)
  turn_to(tab, 750)
  tab.press("r")
  expect not tab.is_visible("Rehearse") and listed(tab).is_empty()
  shoot(tab)
  expect tab.texts(css(".tally strong")) == ["7 teeth"]
}

test "the rules tell of rehearsals, his chalk and practice" {
  tab = open_game()
  tab.click("How to play")
  for words in ["up to three times a table", "at least 0.2°", "Practice after the verdict"] {
    expect tab.has_text(css(".help"), words)
  }
}
