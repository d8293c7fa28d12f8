import test_tabs { css, role, wait }
import ./helpers {
  is_saved, open_game, open_saved, shake_on_mixed_claim, shoot, start_afresh, turn_to,
}
import ./rules/belongings { Belonging }
import ./rules/played { after_winning, evening_of_59_teeth }

with test_tabs

test "buying the last belonging wins the evening, and each round is accounted for" {
  game = after_winning(6)
  tab = open_saved(game)
  for thing in Belonging.all {
    expect not tab.is_visible(role(:dialog))
    tab.click("{thing.label}: Pay {thing.ransom} teeth")
  }

  expect tab.is_visible("Everything is yours again") and tab.count(css(".kept")) == 0
  expect tab.is_visible("6 of 6 things back, after 6 shots on evening 1.")
  expect tab.texts(css(".rounds strong")) == game.rounds.map(round => "{round.price}")
}

test "the eighth table is the last, unless the watch is bought even then" {
  tab = open_saved(after_winning(8))
  expect not tab.is_visible("Next table")
  tab.click("Say goodnight")
  expect tab.is_visible("The sun is up") and tab.count(css(".kept")) == 6
  expect tab.has_text(css(".farewell"), "teeth to spend")

  tab.click("Back to the table")
  tab.click("Pocket watch: Pay 40 teeth")
  tab.click("Next table")
  expect tab.is_visible("Table 9 of 10")
}

test "the account waits for the balls to stop, and strikes out the clause that he named" {
  tab = open_game()
  shake_on_mixed_claim(tab)
  tab.click("Shoot")
  expect tab.is_disabled("Evening 1")
  wait(8s)
  tab.click("Evening 1")
  expect tab.texts(css(".rounds del")) == ["Nothing touches blue."]
  expect tab.texts(css(".rounds strong")) == ["0"]
}

test "a save with teeth that were never won is set aside" {
  tab = open_game()
  tab.click("Add")
  saved = tab.stored(:local, "game") else panic("nothing was saved")
  tab.store(:local, "game", saved.replace(`"teeth":0`, `"teeth":500`))
  tab.reload()
  expect tab.texts(css(".tally strong")) == ["0 teeth"] and tab.count(css(".clauses li")) == 0
}

test "the game can be played when the browser won't save it" {
  tab = open_game()
  tab.set_storage_full(true)
  shake_on_mixed_claim(tab)
  shoot(tab)
  tab.click("Next table")
  expect tab.is_visible("Table 2 of 8")
}

test "a game that has got ahead of its last save, or has none that can be read, still takes moves" {
  tab = open_saved(after_winning(1))
  if each(true, false) { tab.set_storage_full(true) } else { tab.store(:local, "game", "\{") }
  start_afresh(tab, 7)
  tab.click("Lose it")
  tab.click("Add")
  tab.click("Shake on it")
  expect tab.is_visible("Evening 7") and tab.is_visible("Shoot")
}

test "once everything is back, the table offers a goodnight and not another deal" {
  tab = open_saved(after_winning(6))
  tab.click("Say it")
  for thing in Belonging.all { tab.click("{thing.label}: Pay {thing.ransom} teeth") }
  tab.click("Back to the table")
  expect not tab.is_visible("Shake on it") and not tab.is_visible("Say it")
  expect tab.has_text(css(".remark"), "An honest person")

  tab.click("Say goodnight")
  expect tab.is_visible("6 of 6 things back, after 6 shots on evening 1.")
}

test "a handshake from before the last purchase still gets its shot" {
  tab = open_saved(after_winning(6))
  tab.click("Say it")
  tab.click("Shake on it")
  for thing in Belonging.all { tab.click("{thing.label}: Pay {thing.ransom} teeth") }
  tab.click("Back to the table")
  shoot(tab)
  expect tab.is_visible("Say goodnight") and not tab.is_visible("Next table")
}

test "an evening played to its eighth shot is accounted for, and the watch reopens it" {
  set_time_limit(120s)
  tab = open_game()
  turn_to(tab, 3286)
  for dares in [3, 1, 1, 1, 1, 1, 1, 1] {
    if tab.is_visible("Next table") { tab.click("Next table") }
    for _ in 0..dares { tab.click("Say it") }
    tab.click("Shake on it")
    shoot(tab)
  }

  expect is_saved(tab, evening_of_59_teeth())
  tab.click("Say goodnight")
  expect tab.is_visible("The sun is up") and tab.count(css(".farewell")) == 1
  expect tab.is_visible("0 of 6 things back, after 8 shots on evening 1.")
  expect tab.texts(css(".rounds strong")) == ["53", "0", "0", "0", "0", "6", "0", "0"]

  tab.click("Back to the table")
  tab.click("Pocket watch: Pay 40 teeth")
  tab.click("Evening 1")
  expect tab.is_visible("The night is young") and tab.count(css(".farewell")) == 0
  expect tab.is_visible("1 of 6 things back, after 8 shots on evening 1.")
  tab.click("Back to the table")

  tab.click("Next table")
  expect tab.texts(css(".remark")) == ["Take your time. I once lay still for a month."]
  for control in ["Say it", "Shake on it"] { tab.click(control) }
  shoot(tab)
  tab.click("Next table")
  expect tab.texts(css(".remark"))[0].starts_with("The last table.")
}

test "the account of an evening that's won opens again at a reload, or a link that leaves it" {
  tab = open_saved(after_winning(6))
  for thing in Belonging.all { tab.click("{thing.label}: Pay {thing.ransom} teeth") }
  tab.click("Back to the table")
  expect not tab.is_visible(role(:dialog))
  expect tab.texts(css(".remark"))
    == ["An honest person, of all the luck. I shall be on soup for a month."]

  tab.reload()
  expect tab.is_visible("Everything is yours again")
  for address in ["/?evening=1", "/?evening=0"] {
    tab.visit(address)
    expect tab.is_visible("Everything is yours again")
  }
}
