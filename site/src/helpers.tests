// Steps for the page tests, and ways to read the page.
//
// On the first table of evening 1, white is at (345.1, 186.3), red is at (552.8, 319.9), blue is at
// (77.6, 199.5) and green is at (440.9, 103.9).
import json
import test_tabs { BrowserTab, css, open_blank_tab, open_tab, wait }
import ./rules/game { Evening, Game }

pub fn open_game(browser: Str = "tab", at: Str = "/") -> BrowserTab {
  tab = open_tab(at, browser: browser)
  tab.set_frame_rate(5)
  tab
}

pub fn open_saved(game: Game, at: Str = "/") -> BrowserTab {
  open_stored(json.encode(game), at: at)
}

pub fn open_stored(save: Str, at: Str = "/") -> BrowserTab {
  tab = open_blank_tab()
  tab.store(:local, "game", save)
  tab.visit(at)
  tab.set_frame_rate(5)
  tab
}

pub fn say(tab: BrowserTab, ball: Str, deed: Str, timing: Str = "happens") {
  tab.click("Ball: {ball}")
  tab.type("What it does", deed)
  tab.click(timing)
  tab.click("Add")
}

pub fn aim_at(tab: BrowserTab, x: F64, y: F64) {
  tab.point_at(css("#billiards"), x, y)
  tab.pointer_down()
  tab.pointer_up()
}

// Turns the cue by its keys, from wherever it is, to this many tenths of a degree.
pub fn turn_to(tab: BrowserTab, angle: Int) {
  shown = tab.texts(css(".direction output"))[0].replace("°", "").replace(".", "")
  turn = (angle - (shown.to_int() else panic("not a number")) + 1800).floor_mod(3600) - 1800
  key = if turn < 0 { "left" } else { "right" }
  tab.focus(css("#billiards"))
  for _ in 0..turn.abs() / 10 { tab.press(key) }
  for _ in 0..turn.abs() % 10 { tab.press("shift+{key}") }
}

pub fn rehearse(tab: BrowserTab, angle: Int) {
  turn_to(tab, angle)
  tab.click("Rehearse")
  wait(8s)
}

pub fn shoot(tab: BrowserTab) {
  tab.click("Shoot")
  wait(8s)
}

// At 2.5 lengths straight to the right, white hits a cushion and comes back into blue. So the first
// clause comes true at once, the second fails next, and the third holds when the balls stop.
pub fn shake_on_mixed_claim(tab: BrowserTab) {
  say(tab, "white", "hits a cushion")
  say(tab, "blue", "moves", timing: "never happens")
  say(tab, "green", "is pocketed", timing: "never happens")
  tab.click("Shake on it")
}

// Opens the evening's account, and types the next evening's number.
pub fn choose_evening(tab: BrowserTab, number: Evening) {
  tab.click(css(".tools button", showing: "Evening"))
  tab.type("Number of the next evening", "{number}")
}

pub fn start_afresh(tab: BrowserTab, number: Evening) {
  choose_evening(tab, number)
  tab.click("Start afresh")
}

pub fn caption(tab: BrowserTab) -> Text { tab.texts(css(".caption"))[0] }
pub fn tally(tab: BrowserTab) -> List<Text> { tab.texts(css(".tally > *")) }
pub fn offer(tab: BrowserTab) -> List<Text> { tab.texts(css(".offer > *")) }
pub fn question(tab: BrowserTab) -> List<Text> { tab.texts(css("dialog.confirm :is(h2, p)")) }

// What each toast says, without the labels of its buttons.
pub fn notices(tab: BrowserTab) -> List<Text> {
  tab.texts(css(".toast")).map(text => text.replace(" Play on", "").replace(" ×", ""))
}

pub fn is_saved(tab: BrowserTab, game: Game) -> Bool {
  tab.stored(:local, "game") == json.encode(game)
}
