import test_tabs { css, wait }
import ./helpers { open_game, open_saved, say, tally }
import ./rules/played { after_winning }
import ./rules/samples { samples_for }

with test_tabs

test "winnings can't be seen or spent until the balls stop" {
  count = samples_for(1, 1).count(
    it => it.events.has(:pocketing(:white))
      and not it.events.any(event => event.involves(:red))
      and it.events.any(event => event.involves(:blue))
  )
  price = (2 * (400 - count)).ceil_div(count + 8)

  tab = open_game()
  say(tab, "white", "is pocketed")
  say(tab, "blue", "moves")
  say(tab, "red", "moves", timing: "never happens")
  tab.click("Shake on it")
  tab.click("Shoot")
  wait(1s)
  expect tally(tab) == ["Table 1 of 8", "0 teeth"] and tab.is_disabled("Left boot: Pay 10 teeth")
  wait(7s)
  expect tally(tab) == ["Table 1 of 8", "{price} teeth"]

  tab.click("Left boot: Pay 10 teeth")
  tab.click("Next table")
  expect tally(tab) == ["Table 2 of 8", "{price - 10} teeth"]
  expect tab.texts(css(".returned b")) == ["Left boot"]
  expect tab.is_disabled("House key: Pay 90 teeth")
}

test "spending in a second tab while the balls roll doesn't leave the first in debt" {
  first = open_game()
  say(first, "white", "is pocketed")
  say(first, "blue", "moves")
  say(first, "red", "moves", timing: "never happens")
  first.click("Shake on it")
  second = open_game()
  first.click("Shoot")
  wait(1s)
  second.click("Left boot: Pay 10 teeth")
  wait(1s)
  expect first.is_visible("At stake") and tally(first) == ["Table 1 of 8", "0 teeth"]
  wait(6s)
  expect tally(first) == tally(second) and first.texts(css(".returned b")) == ["Left boot"]
}

test "the notebook and the watch do what their labels say" {
  tab = open_saved(after_winning(3))
  tab.click("Notebook: Pay 25 teeth")
  tab.click("Pocket watch: Pay 40 teeth")
  expect tab.is_visible("Add up to 5 clauses. Every one has to come true.")
  expect tally(tab)[0] == "Table 4 of 10"
}

test "the spectacles and the compass do what their labels say" {
  tab = open_saved(after_winning(3))
  say(tab, "red", "is pocketed")
  tab.click("Shake on it")
  tab.type("Power", "50")
  expect tab.count(css(".foreseen")) == 1 and tab.count(css(".bearing")) == 0

  tab.click("Spectacles: Pay 55 teeth")
  expect tab.count(css(".foreseen")) == 3

  tab.click("Compass: Pay 30 teeth")
  pots = samples_for(1, 4).filter(it => it.events.has(:pocketing(:red)))
  expect tab.count(css(".bearing")) == pots.size
  expect tab.attribute(css(".bearing:first-child"), "transform")
    == "rotate({F64(pots[0].shot.angle) / 10.0})"
}

test "until the handshake the spectacles and the compass are no help, and S takes no shot" {
  tab = open_saved(after_winning(3))
  tab.click("Spectacles: Pay 55 teeth")
  tab.click("Compass: Pay 30 teeth")
  say(tab, "red", "is pocketed")
  tab.type("Power", "50")
  save = tab.stored(:local, "game")
  tab.press_in(css("#billiards"), "s")
  expect tab.stored(:local, "game") == save and not tab.is_visible("Shoot")
  expect tab.count(css(".foreseen")) == 1 and tab.count(css(".bearing")) == 0

  tab.click("Shake on it")
  expect tab.count(css(".foreseen")) == 3 and tab.count(css(".bearing")) > 0
}
