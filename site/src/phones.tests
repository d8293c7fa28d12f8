import test_tabs { BrowserTab, css, open_blank_tab, wait }
import ./helpers { shake_on_mixed_claim }

with test_tabs

fn open_phone(width: Int, height: Int) -> BrowserTab {
  tab = open_blank_tab()
  tab.add_touch_screen()
  tab.resize(width, height)
  tab.visit("/")
  tab.set_frame_rate(5)
  tab
}

fn is_in_sight(tab: BrowserTab, target: Str, window_height: Int) -> Bool {
  box = tab.bounding_box(target)
  box.y.round() >= 0.0 and (box.y + box.height).round() <= F64(window_height)
}

test "on a phone that's held sideways, the whole table shows for the aim and the shot" {
  tab = open_phone(740, 360)
  tab.tap("Add")
  tab.tap("Shake on it")
  expect is_in_sight(tab, css("#billiards"), 360)
  wait(1s)
  tab.tap("Shoot")
  expect tab.is_visible("At stake") and is_in_sight(tab, css("#billiards"), 360)
}

test "on any phone, either way up, the table and each control that moves it are seen together" {
  set_time_limit(120s)
  (short, long) = each((320, 568), (340, 844), (430, 932))
  (width, height) = each((short, long), (long, short))
  tab = open_phone(width, height)
  tab.tap("before…")
  expect not tab.overflows_horizontally(css("html, .slip, .controls"))

  shake_on_mixed_claim(tab)
  for control in ["+0.1°", "−0.1°", "Shoot", "1 White hits a cushion", "Moment of the replay"] {
    tab.tap(control)
    expect is_in_sight(tab, css("#billiards"), height)
    expect not tab.overflows_horizontally(css("html, .slip, .controls"))
    if control == "Shoot" { wait(6s) }
  }
}
