// He remembers the shots that he has paid for, and won't pay for one again under another name.
import test_tabs { BrowserTab, css }
import ./helpers { open_game, say, shoot }

with test_tabs

fn offer(tab: BrowserTab) -> List<Text> { tab.texts(css(".offer > *")) }

// The cue stays where the last table left it, and begins at 0°.
fn shake_and_shoot(tab: BrowserTab, turning: Int) {
  tab.click("Shake on it")
  for _ in 0..turning { tab.press("right") }
  shoot(tab)
}

fn expect_seen_at(tab: BrowserTab, table_number: Int) {
  expect tab.texts(css(".offer strong")) == ["0 teeth"] and tab.is_disabled("Shake on it")
  expect tab.texts(css(".remark")) == [
    "I’ve seen that one. You did it at table {table_number}, and I don’t pay twice. "
      + "Another clause might set it apart.",
  ]
}

// This pockets white and does nothing else, and goes on to table 2.
fn after_pocketing_white() -> BrowserTab {
  tab = open_game()
  say(tab, "white", "is pocketed")
  shake_and_shoot(tab, 75)
  expect tab.texts(css(".events li")) == ["1 White is pocketed"]
  expect offer(tab) == ["You told him truly", "+7 teeth"]
  tab.click("Next table")
  tab
}

test "he offers nothing for a shot that he has paid for, however it's reworded" {
  tab = after_pocketing_white()
  say(tab, "white", "hits a cushion", timing: "never happens")
  say(tab, "white", "touches a ball", timing: "never happens")
  expect offer(tab) == ["True in 10 of his 400 shots", "0 teeth"]
  expect_seen_at(tab, 1)

  tab.click("Remove: white hits no cushion")
  tab.click("Remove: white touches no ball")
  tab.click("before…")
  tab.click("Later ball: red")
  say(tab, "white", "is pocketed", timing: "before…")
  expect tab.texts(css(".clauses li")) == ["White is pocketed before red moves"]
  expect offer(tab) == ["True in 69 of his 400 shots", "0 teeth"]
  expect_seen_at(tab, 1)
}

test "a touch is the same trick from either ball's side, until a clause sets it apart" {
  tab = open_game()
  say(tab, "red", "touches blue")
  shake_and_shoot(tab, 38)
  expect offer(tab) == ["You told him truly", "+19 teeth"]
  tab.click("Next table")

  say(tab, "blue", "touches red")
  expect_seen_at(tab, 1)
  say(tab, "green", "moves")
  expect offer(tab) == ["True in 13 of his 400 shots", "37 teeth"]
}
