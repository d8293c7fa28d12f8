// He remembers the shots that he has paid for, and won't pay for one again under another name.
import test_tabs { BrowserTab, css }
import ./helpers { notices, offer, open_game, open_stored, say, shoot }

with test_tabs

// The cue stays where the last table left it, and begins at 0°.
fn shake_and_shoot(tab: BrowserTab, turning: Int) {
  tab.click("Shake on it")
  for _ in 0..turning { tab.press("right") }
  shoot(tab)
}

fn expect_seen_at(tab: BrowserTab, table_number: Int) {
  expect tab.texts(css(".offer strong")) == ["0 teeth"] and tab.is_disabled("Shake on it")
  expect tab.texts(css(".remark")) == [
    "I’ve seen that one. You did it at table {table_number}, and I don’t pay twice. "
      + "Another clause might set it apart.",
  ]
}

// This pockets white and does nothing else, and goes on to table 2.
fn after_pocketing_white() -> BrowserTab {
  tab = open_game()
  say(tab, "white", "is pocketed")
  shake_and_shoot(tab, 75)
  expect tab.texts(css(".events li")) == ["1 White is pocketed"]
  expect offer(tab) == ["You told him truly", "+7 teeth"]
  tab.click("Next table")
  tab
}

test "he offers nothing for a shot that he has paid for, however it's reworded" {
  tab = after_pocketing_white()
  say(tab, "white", "hits a cushion", timing: "never happens")
  say(tab, "white", "touches a ball", timing: "never happens")
  expect offer(tab) == ["True in 10 of his 400 shots", "0 teeth"]
  expect_seen_at(tab, 1)

  tab.click("Remove: white hits no cushion")
  tab.click("Remove: white touches no ball")
  tab.click("before…")
  tab.click("Later ball: red")
  say(tab, "white", "is pocketed", timing: "before…")
  expect tab.texts(css(".clauses li")) == ["White is pocketed before red moves"]
  expect offer(tab) == ["True in 69 of his 400 shots", "0 teeth"]
  expect_seen_at(tab, 1)
}

test "a touch is the same trick from either ball's side, until a clause sets it apart" {
  tab = open_game()
  say(tab, "red", "touches blue")
  shake_and_shoot(tab, 38)
  expect offer(tab) == ["You told him truly", "+19 teeth"]
  tab.click("Next table")

  say(tab, "blue", "touches red")
  expect_seen_at(tab, 1)
  say(tab, "green", "moves")
  expect offer(tab) == ["True in 13 of his 400 shots", "37 teeth"]
}

test "he hears a paid clause, and names the earliest table whose one shot fits the whole claim" {
  set_time_limit(120s)
  tab = after_pocketing_white()
  expect tab.has_text(css(".remark"), "A fresh table.")
  say(tab, "white", "is pocketed")
  expect_seen_at(tab, 1)
  tab.type("What it does", "hits a cushion")
  expect tab.texts(css(".draft small")) == ["Would raise his offer to 14 teeth."]
  tab.click("Add")
  expect offer(tab) == ["True in 44 of his 400 shots", "14 teeth"]
  shake_and_shoot(tab, 9)
  expect tab.texts(css(".tally strong")) == ["21 teeth"]
  expect tab.has_text(css(".remark"), "Take your 14 teeth.")

  tab.click("Next table")
  say(tab, "white", "is pocketed")
  expect_seen_at(tab, 1)
  tab.type("What it does", "hits a cushion")
  expect tab.texts(css(".draft small")) == ["Wouldn’t raise his offer."]
  tab.click("Add")
  expect_seen_at(tab, 2)
  tab.click("Remove: white hits a cushion")
  say(tab, "red", "moves")
  expect offer(tab) == ["True in 20 of his 400 shots", "28 teeth"]
}

test "a shot whose claim failed isn't held against the player" {
  tab = open_game()
  say(tab, "red", "touches blue")
  shake_and_shoot(tab, 75)
  expect tab.texts(css(".events li")) == ["1 White is pocketed"]
  expect tab.is_visible("Your claim failed")
  tab.click("Next table")
  say(tab, "white", "is pocketed")
  expect offer(tab) == ["True in 82 of his 400 shots", "8 teeth"]
}

test "his counter-offer to a claim that he has seen is one that he shakes on" {
  tab = after_pocketing_white()
  say(tab, "white", "is pocketed")
  dared = tab.texts(css(".dare strong"))
  tab.click("Say it")
  tab.click("Shake on it")
  expect offer(tab) == ["Agreed, if it all comes true", dared[0]]
}

// The last release wrote this, after a win at table 1 and a handshake on the same trick reworded.
const reworded_save = `{"evening":1,"table_number":2,"stage":{"aiming":9},"clauses":[{"precedes":`
  + `[{"ball":"white","deed":"drops"},{"ball":"red","deed":"touches_any"}]}],`
  + `"rounds":[{"clauses":[{"happens":{"ball":"white","deed":"drops"}}],"price":7,`
  + `"shot":{"angle":750,"power":25},"verdict":"upheld"}],"returned":[],"teeth":7}`

test "an old save's handshake is honored, and its paid shots count from then on" {
  tab = open_stored(reworded_save)
  expect notices(tab).is_empty()
  expect offer(tab) == ["Agreed, if it all comes true", "9 teeth"]
  for _ in 0..75 { tab.press_in(css("#billiards"), "right") }
  shoot(tab)
  tab.reload()
  expect tab.texts(css(".tally strong")) == ["16 teeth"]
  tab.click("Left boot: Pay 10 teeth")
  tab.reload()
  expect tab.texts(css(".tally strong")) == ["6 teeth"]
  expect tab.texts(css(".returned b")) == ["Left boot"]

  tab.click("Next table")
  say(tab, "white", "is pocketed")
  expect_seen_at(tab, 1)
}

test "the rules say that he remembers shots" {
  tab = open_game()
  tab.click("How to play")
  expect tab.has_text(css(".help"), "He remembers the shots that he has paid for this evening.")
}
