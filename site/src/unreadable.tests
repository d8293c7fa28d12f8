// A save that can't be read gives way to evening 1, and the player has to be told.
import test_tabs { BrowserTab, css }
import ./helpers { open_stored }

with test_tabs

fn is_told(tab: BrowserTab) -> Bool {
  tab.count(css(".toast"), showing: "The saved evening couldn’t be read, so a new one has begun.")
    == 1
}

test "the page says that the save couldn't be read, until a move is made" {
  tab = open_stored("\{")
  expect tab.is_visible("Evening 1") and is_told(tab)
  tab.click("Add")
  expect not is_told(tab)
  tab.reload()
  expect tab.count(css(".clauses li")) == 1 and not is_told(tab)
}
