import test_tabs { BrowserTab, css, open_blank_tab }

with test_tabs

fn open_phone(width: Int, height: Int) -> BrowserTab {
  tab = open_blank_tab()
  tab.add_touch_screen()
  tab.resize(width, height)
  tab.visit("/")
  tab.set_frame_rate(5)
  tab
}

fn is_in_sight(tab: BrowserTab, target: Str, window_height: Int) -> Bool {
  box = tab.bounding_box(target)
  box.y.round() >= 0.0 and (box.y + box.height).round() <= F64(window_height)
}

test "on a phone that's held sideways, the whole table shows for the aim and the shot" {
  tab = open_phone(740, 360)
  tab.tap("Add")
  tab.tap("Shake on it")
  expect is_in_sight(tab, css("#billiards"), 360)
  tab.tap("Shoot")
  expect is_in_sight(tab, css("#billiards"), 360)
}
