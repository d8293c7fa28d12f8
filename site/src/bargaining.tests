import test_tabs { css, open_tab }
import ./helpers { offer, open_saved, say }
import ./rules/played { after_winning }
import ./rules/samples { samples_for }

with test_tabs

test "the brief's claim can be built, and taken apart again" {
  tab = open_tab("/")
  tab.click("before…")
  tab.click("Add")
  tab.click("Ball: green")
  tab.type("What it does", "moves")
  tab.click("never happens")
  tab.click("Add")
  expect tab.texts(css(".clauses li"))
    == ["Red hits two cushions before blue moves", "Nothing touches green"]
  expect tab.is_disabled("Add")

  tab.click("Remove: red hits two cushions before blue moves")
  tab.reload()
  expect tab.texts(css(".clauses li")) == ["Nothing touches green"]
}

test "the offer is the one that was promised, and comes from his samples" {
  count = samples_for(1, 1).count(it => it.events.count(event => event == :cushion(:red)) >= 2)
  price = (2 * (400 - count)).ceil_div(count + 8)

  tab = open_tab("/")
  expect offer(tab) == ["True in 400 of his 400 shots", "0 teeth"]
  expect tab.is_visible("Would raise his offer to {price} teeth.")
  tab.click("Add")
  expect offer(tab) == ["True in {count} of his 400 shots", "{price} teeth"]
  expect tab.count(css(".scale")) == 400 and tab.count(css(".scale.lit")) == count
}

test "each half of a 'before' has its own ball and deed" {
  tab = open_tab("/")
  tab.click("before…")
  tab.click("Ball: white")
  tab.type("What it does", "touches green")
  tab.click("Later ball: red")
  tab.type("What it does later", "is pocketed")
  tab.click("Add")
  expect tab.texts(css(".clauses li")) == ["White touches green before red is pocketed"]
}

test "removing a clause takes off that one, and the offer goes back to what it was" {
  tab = open_tab("/")
  say(tab, "red", "moves")
  offered = offer(tab)
  say(tab, "blue", "moves")
  expect offer(tab) != offered
  tab.click("Remove: blue moves")
  expect tab.texts(css(".clauses li")) == ["Red moves"] and offer(tab) == offered
}

test "a clause that's already implied is said not to raise the offer" {
  tab = open_tab("/")
  say(tab, "red", "hits two cushions")
  tab.type("What it does", "moves")
  expect tab.texts(css(".draft small")) == ["Wouldn’t raise his offer."]
}

test "a ball can't be made to touch itself" {
  tab = open_tab("/")
  tab.type("What it does", "touches blue")
  tab.click("Ball: blue")
  expect tab.texts(css(".draft .sentence")) == ["Blue touches red"]
  expect tab.value("What it does") == "touches red"
}

test "a full slip takes no more clauses until one is removed" {
  tab = open_tab("/")
  for ball in ["red", "blue", "green"] {
    tab.click("Ball: {ball}")
    tab.click("Add")
  }

  expect tab.count(css(".composer")) == 0
  tab.click("Remove: blue hits at least two cushions")
  expect tab.count(css(".composer")) == 1
}

test "the table shows the trails of just his true shots, until the handshake" {
  tab = open_tab("/")
  tab.type("What it does", "moves")
  tab.click("Add")

  outline = tab.attribute(css(".batch:first-child .red"), "d") else panic("no trails")
  trails = outline[1..].split('M').list()
  expect trails.size
    == samples_for(1, 1)[..20].count(it => it.events.any(event => event.involves(:red)))
  expect trails.all(trail => trail.starts_with("552.8,319.9") and trail.words().list().size > 2)

  tab.click("Shake on it")
  expect tab.count(css(".batch")) == 0
}

test "taking his dares adds the clauses he named, at the prices he named" {
  tab = open_tab("/")
  for _ in 0..3 {
    clause = tab.texts(css(".dare .sentence"))[0]
    price = tab.texts(css(".dare strong"))
    tab.click("Say it")
    expect tab.texts(css(".clauses li")).last() == clause
    expect tab.texts(css(".offer strong")) == price
  }

  expect not tab.is_visible("Say it")
}

test "he warns of a claim that contradicts itself" {
  tab = open_tab("/")
  tab.click("Add")
  tab.click("never happens")
  tab.click("Add")
  expect offer(tab) == ["True in 0 of his 400 shots", "100 teeth"]
  expect tab.has_text(css(".remark"), "It may not even be possible.")
}

test "a second clause is quoted together with the first" {
  tab = open_tab("/")
  tab.click("Add")
  tab.click("Ball: green")
  quote = tab.texts(css(".draft small"))
  tab.click("Add")
  expect quote == ["Would raise his offer to {tab.texts(css(".offer strong"))[0]}."]
}

test "late in the evening he still dares only claims that he'll pay for" {
  tab = open_saved(after_winning(each(3, 7)))
  for _ in 0..3 { tab.click("Say it") }
  expect tab.count(css(".clauses li")) == 3 and tab.is_enabled("Shake on it")
}

test "a double click on 'Say it' takes only the dare that was read" {
  tab = open_tab("/")
  tab.double_click("Say it")
  expect tab.texts(css(".clauses li")) == ["Red hits two cushions before blue moves"]
}
