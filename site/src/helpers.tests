// Steps for the page tests. On the first table of evening 1, white is at (345.1, 186.3), red is at
// (552.8, 319.9), blue is at (77.6, 199.5) and green is at (440.9, 103.9).
import test_tabs { BrowserTab, css, open_tab, wait }

pub fn open_game() -> BrowserTab {
  tab = open_tab("/")
  tab.set_frame_rate(5)
  tab
}

pub fn say(tab: BrowserTab, ball: Str, deed: Str, timing: Str = "happens") {
  tab.click("Ball: {ball}")
  tab.type("What it does", deed)
  tab.click(timing)
  tab.click("Add")
}

pub fn aim_at(tab: BrowserTab, x: F64, y: F64) {
  tab.point_at(css("#billiards"), x, y)
  tab.pointer_down()
  tab.pointer_up()
}

pub fn shoot(tab: BrowserTab) {
  tab.click("Shoot")
  wait(8s)
}
