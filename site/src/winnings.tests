// An evening whose tables have run out is still under way while its teeth can buy something.
import json
import test_tabs { BrowserTab }
import ./helpers { is_saved, open_saved, open_stored, question, tally }
import ./rules/belongings { Belonging }
import ./rules/game { Game }
import ./rules/played { after_winning, evening_of_59_teeth }

with test_tabs

fn is_asked(tab: BrowserTab, loss: Str) -> Bool {
  question(tab) == ["Lose evening 1?", "You would lose its {loss}, and begin evening 7."]
}

fn has_begun_evening_7(tab: BrowserTab) -> Bool {
  question(tab).is_empty() and tally(tab) == ["Table 1 of 8", "0 teeth"] and is_saved(tab, Game(7))
}

test "a link asks about 59 teeth after the eighth shot, which can then buy two more tables" {
  tab = open_saved(evening_of_59_teeth(), at: "/?evening=7")
  expect is_asked(tab, "59 teeth and 0 belongings")
  tab.click("Keep it")
  tab.click("Pocket watch: Pay 40 teeth")
  tab.click("Next table")
  expect tally(tab) == ["Table 9 of 10", "19 teeth"]
}

test "starting afresh asks the same question as a link, and a yes to either begins evening 7" {
  is_linked = each(true, false)
  tab = open_saved(evening_of_59_teeth(), at: if is_linked { "/?evening=7" } else { "/" })
  if not is_linked {
    tab.click("Say goodnight")
    tab.type("Number of the next evening", "7")
    tab.click("Start afresh")
  }

  expect is_asked(tab, "59 teeth and 0 belongings")
  tab.click("Lose it")
  expect has_begun_evening_7(tab)
}

test "a link asks until the teeth that are left buy nothing that he still has" {
  tab = open_saved(evening_of_59_teeth())
  tab.click("Compass: Pay 30 teeth")
  tab.visit("/?evening=7")
  expect is_asked(tab, "29 teeth and 1 belonging")
  tab.click("Keep it")
  tab.click("Left boot: Pay 10 teeth")
  expect tally(tab) == ["Table 8 of 8", "19 teeth"]
  tab.visit("/?evening=7")
  expect has_begun_evening_7(tab)
}

test "a link asks at exactly the boot's 10 teeth, and not at 9" {
  teeth = each(10, 9)

  // A save is trusted for its prices, so the first table's can be lowered.
  save = json.encode(evening_of_59_teeth())
    .replace(`"price":53`, "\"price\":{teeth - 6}")
    .replace(`"teeth":59`, "\"teeth\":{teeth}")
  tab = open_stored(save, at: "/?evening=1")
  expect question(tab).is_empty() and tally(tab) == ["Table 8 of 8", "{teeth} teeth"]
  tab.visit("/?evening=7")
  expect if teeth == 10 {
    is_asked(tab, "10 teeth and 0 belongings")
  } else {
    has_begun_evening_7(tab)
  }
}

test "a link asks about teeth that would win the evening, and not about those left once it's won" {
  var game = after_winning(8)
  tab = open_saved(game, at: "/?evening=7")
  expect game.teeth > 350 and is_asked(tab, "{game.teeth} teeth and 0 belongings")

  for thing in Belonging.all { game.buy(thing) }
  tab.store(:local, "game", json.encode(game))
  tab.visit("/?evening=7")
  expect has_begun_evening_7(tab)
}
