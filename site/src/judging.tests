import test_tabs { BrowserTab, css, wait }
import ./helpers { offer, open_game, say, shake_on_mixed_claim, shoot }

with test_tabs

test "each clause is marked as the replay settles it, and the outcome waits for the end" {
  tab = open_game()
  shake_on_mixed_claim(tab)
  tab.click("Shoot")
  expect tab.count(css(".mark")) == 0
  wait(1s)
  expect tab.texts(css(".held .sentence")) == ["White hits a cushion"]
  expect tab.count(css(".mark")) == 1
  wait(2s)
  expect tab.texts(css(".failed .sentence")) == ["Nothing touches blue"]
  expect tab.count(css(".mark")) == 2 and not tab.is_visible("Next table")
  expect tab.count(css(".watchful")) == 1
  expect tab.texts(css(".remark")) == ["Hush. I’m counting…"]
  wait(3s)
  expect tab.has_text(css(".remark"), "You told me “nothing touches blue”")
  expect tab.count(css(".gloating")) == 1
  expect tab.texts(css(".clauses small")) == [
    "White hit its first cushion at event 1.",
    "Blue moved at event 2.",
    "Green stayed on the table.",
  ]
  expect offer(tab) == ["Your claim failed", "No teeth"]
  expect tab.name_of(css(".failed .mark")) == "False"
  expect tab.is_visible("Next table")
}

test "what's at stake is the agreed price, even for a claim that's going to fail" {
  tab = open_game()
  shake_on_mixed_claim(tab)
  agreed = tab.texts(css(".offer strong"))[0]
  tab.click("Shoot")
  expect offer(tab) == ["At stake", agreed]
}

test "of two clauses that fail, he names the one that was said first, and the slip marks both" {
  tab = open_game()

  // White reaches blue before it drops, so he names the clause that failed later.
  say(tab, "white", "is pocketed", timing: "never happens")
  say(tab, "blue", "moves", timing: "never happens")
  tab.click("Shake on it")
  shoot(tab)
  expect tab.has_text(css(".remark"), "You told me “white is not pocketed”")
  expect tab.texts(css(".failed .sentence")) == ["White is not pocketed", "Nothing touches blue"]

  tab.click("Evening 1")
  expect tab.is_visible("The night is young")
  expect tab.texts(css(".rounds p")) == ["White is not pocketed. Nothing touches blue."]
  expect tab.texts(css(".rounds del")) == ["White is not pocketed."]
}

test "a true claim pays what was offered, and the next table starts clean" {
  tab = open_game()
  say(tab, "blue", "moves")
  offered = tab.texts(css(".offer strong"))[0]
  tab.click("Shake on it")
  expect tab.texts(css(".offer strong")) == [offered]
  shoot(tab)
  expect offer(tab) == ["You told him truly", "+{offered}"]
  expect tab.has_text(css(".remark"), "Take your {offered}.")

  tab.click("Next table")
  expect tab.count(css(".clauses li")) == 0 and tab.count(css(".trails")) == 0
  expect tab.is_enabled("Add") and tab.is_visible("Wouldn’t raise his offer.")
}

test "two tabs share one shot, and one moving on doesn't strand the other" {
  first = open_game()
  shake_on_mixed_claim(first)
  second = open_game()
  expect second.is_visible("Shoot")
  first.click("Shoot")
  wait(1s)
  expect not second.is_visible("Shoot")
  second.click("Next table")
  wait(1s)
  expect first.is_visible("Shake on it") and first.count(css(".trails")) == 0
}

fn say_before(tab: BrowserTab, first: (Str, Str), later: (Str, Str)) {
  tab.click("before…")
  tab.click("Later ball: {later.0}")
  tab.type("What it does later", later.1)
  say(tab, first.0, first.1, timing: "before…")
}

test "a settled 'before' doesn't give away what its other half is going to do" {
  tab = open_game()
  say_before(tab, ("white", "hits a cushion"), ("blue", "moves"))
  say(tab, "blue", "moves", timing: "never happens")
  tab.click("Shake on it")
  tab.click("Shoot")
  wait(1s)
  expect tab.texts(css(".clauses small"))
    == ["White hit its first cushion at event 1.", "Not settled yet…"]
  wait(7s)
  expect tab.texts(css(".clauses small"))[0]
    == "White hit its first cushion at event 1, and blue moved at event 2."
}

test "while the balls roll, the slip tells only of events that have been shown" {
  set_time_limit(120s)

  // White is going to hit a cushion, send blue to two more, and drop. Red will do nothing.
  feat = (each("blue", "red"), each("moves", "touches white", "hits two cushions", "is pocketed"))
  tab = open_game()
  say_before(tab, ("white", "hits a cushion"), feat)
  say_before(tab, feat, ("white", "hits a cushion"))
  say_before(tab, feat, ("white", "is pocketed"))
  tab.click("Shake on it")
  tab.click("Shoot")
  expect tab.is_visible("At stake")
  while tab.is_visible("At stake") {
    shown = List.filled_by(tab.count(css(".events li")), index => " at event {index + 1}")
    for text in tab.texts(css(".held small, .failed small")) {
      for fact in text.replace(".", "").split_text(", and ") {
        expect shown.any(ending => fact.ends_with(ending))
      }
    }

    wait(400ms)
  }
}
