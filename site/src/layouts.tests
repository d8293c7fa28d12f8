// Which layout each window gets, and that the game can be played on phones and tablets.
import test_tabs { BrowserTab, css, open_blank_tab, wait }
import ./helpers { open_game, open_saved, say, shake_on_mixed_claim }
import ./rules/played { after_winning }

with test_tabs

fn open_phone(width: Int, height: Int) -> BrowserTab {
  tab = open_blank_tab()
  tab.add_touch_screen()
  tab.resize(width, height)
  tab.visit("/")
  tab.set_frame_rate(5)
  tab
}

fn is_in_sight(tab: BrowserTab, target: Str, window_height: Int) -> Bool {
  box = tab.bounding_box(target)
  box.y.round() >= 0.0 and (box.y + box.height).round() <= F64(window_height)
}

test "every stage fits a phone" {
  tab = open_game()
  tab.resize(360, 740)
  for step in ["before…", "Add", "Shake on it", "Shoot", "Evening 1"] {
    tab.click(step)
    wait(6s)
    expect not tab.overflows_horizontally(css("html"))
    expect not tab.overflows_horizontally(css(".slip"))
  }
}

test "on a phone that's held sideways, the whole table shows for the aim and the shot" {
  tab = open_phone(740, 360)
  expect tab.bounding_box(css("#billiards")).width > 370.0
  tab.tap("Add")
  tab.tap("Shake on it")
  expect is_in_sight(tab, css("#billiards"), 360)
  wait(1s)
  tab.tap("Shoot")
  expect tab.is_visible("At stake") and is_in_sight(tab, css("#billiards"), 360)
}

test "on any phone, either way up, the table and each control that moves it are seen together" {
  set_time_limit(120s)
  (short, long) = each((320, 568), (340, 844), (430, 932))
  (width, height) = each((short, long), (long, short))
  tab = open_phone(width, height)
  tab.tap("before…")
  expect not tab.overflows_horizontally(css("html, .slip, .controls"))

  shake_on_mixed_claim(tab)
  for control in ["+0.1°", "−0.1°", "Shoot", "1 White hits a cushion", "Moment of the replay"] {
    tab.tap(control)
    expect is_in_sight(tab, css("#billiards"), height)
    expect not tab.overflows_horizontally(css("html, .slip, .controls"))
    if control == "Shoot" { wait(6s) }
  }
}

test "on any phone, the table is in view while a rehearsal, practice or anyone's replay rolls" {
  set_time_limit(120s)
  (width, height) = each((320, 568), (568, 320), (932, 430))
  tab = open_phone(width, height)
  say(tab, "red", "touches blue")
  presses = [
    "Rehearse", "Replay", "Replay rehearsal 1: 0.0°, 2.5 lengths", "Shake on it", "+1°", "Shoot",
    "Watch him make it come true", "Practice", "Practice shot", "Back to your shot",
  ]

  for control in presses {
    // The control is as low in the window as it can be, as if the player had just scrolled to it.
    tab.scroll_by(css("#billiards"), 0.0, -2000.0)
    box = tab.bounding_box(control)
    tab.scroll_by(css("#billiards"), 0.0, box.y + box.height - F64(height))
    tab.tap(control)
    wait(1s)
    if control is not "Shake on it" | "+1°" | "Practice" {
      expect tab.count(css(".trails")) == 1 and is_in_sight(tab, css(".on-show"), height)
    }

    if control == "Shoot" { expect is_in_sight(tab, css(".clauses"), height) }
    expect not tab.overflows_horizontally(css("html, .paper, .controls, .caption, .direction"))
    wait(5s)
  }
}

test "a replay leaves the page where it was if the table is already in view" {
  tab = open_phone(320, 568)
  tab.tap("Rehearse")
  wait(6s)
  tab.tap("1 White hits a cushion")
  tab.scroll_by(css("#billiards"), 0.0, 200.0)
  expect is_in_sight(tab, css(".transport"), 568)
  before = tab.bounding_box(css(".transport"))
  tab.tap("Replay")
  wait(1s)
  expect tab.bounding_box(css(".transport")) == before
}

test "the evening's account fits the narrowest phone, whether it's empty or full" {
  game = after_winning(each(0, 8))
  tab = open_saved(game)
  tab.resize(320, 568)
  tab.click("Evening 1")
  wait(1s)
  expect not tab.overflows_horizontally(css("dialog, .reckoning, .things, form, footer"))
  sheet = tab.bounding_box(css("dialog"))
  for box in tab.bounding_boxes(css(".things svg, .rounds li, .reckoning :is(input, button)")) {
    expect box.x >= sheet.x and box.x + box.width <= sheet.x + sheet.width
  }
}

test "the cue's buttons stay under the finger as a rehearsal is cleared away" {
  (width, height) = each((390, 844), (932, 430))
  tab = open_phone(width, height)
  tab.tap("Rehearse")
  wait(6s)
  tab.scroll_by(css("#billiards"), 0.0, -2000.0)
  tab.scroll_by(css("#billiards"), 0.0, tab.bounding_box(css(".direction")).y - F64(height) / 3.0)
  before = tab.bounding_box(css(".direction"))
  tab.tap("+0.1°")
  wait(1s)
  expect tab.bounding_box(css(".direction")) == before
}

fn table_width(tab: BrowserTab) -> F64 { tab.bounding_box(css("#billiards")).width }

test "a tablet that's held upright gets a large table, which is in view while a shot rolls" {
  set_time_limit(120s)
  (width, height, least) = each((834, 1194, 626.0), (912, 1368, 684.0), (1024, 1366, 768.0))
  tab = open_phone(width, height)
  expect table_width(tab) >= least

  presses = [
    "How to play", "Understood", "before…", "Add", "Say it", "Rehearse", "Replay", "Back to aiming",
    "Shake on it", "+1°", "Shoot", "Replay", "Practice", "Practice shot", "Next table", "Evening 1",
  ]

  for control in presses {
    tab.tap(control)
    wait(1s)
    if control is "Rehearse" | "Replay" | "Shoot" | "Practice shot" {
      expect tab.count(css(".trails")) == 1 and is_in_sight(tab, css(".on-show"), height)
      wait(5s)
    }

    expect not tab.overflows_horizontally(css("html, .paper, .controls, .speech, .shelf"))
  }
}

test "a phone, a square window and a wide one keep their tables" {
  tab = open_phone(390, 844)
  expect table_width(tab).round() == 371.0
  for (width, height, kept) in [(820, 1180, 801.0), (900, 900, 412.0), (1280, 800, 701.0)] {
    tab.resize(width, height)
    expect table_width(tab).round() == kept
  }
}

test "any upright window up to 1024 pixels gives the table three quarters, and shows a shot" {
  set_time_limit(120s)
  tab = open_phone(280, 600)
  tab.tap("Rehearse")
  wait(6s)
  for width in 280..=1024 by 62 {
    for height in [width + 1, width * 4 / 3, width * 2] {
      tab.resize(width, height)
      expect table_width(tab) >= 0.75 * F64(width)
      expect not tab.overflows_horizontally(css("html"))

      tab.type("Moment of the replay", "0")
      tab.scroll_by(css("#billiards"), 0.0, -3000.0)
      tab.tap("Replay")
      wait(200ms)
      expect tab.is_visible("Pause") and is_in_sight(tab, css(".on-show"), height)
    }
  }
}

test "the layout changes at exactly these windows" {
  tab = open_game()
  for (width, height, expected) in [
    (560, 400, 541.0),
    (561, 400, 223.0),
    (832, 832, 813.0),
    (833, 833, 345.0),
    (960, 600, 523.0),
    (961, 600, 473.0),
    (1024, 1025, 1005.0),
    (1024, 1024, 536.0),
    (1024, 1366, 1005.0),
    (1025, 1366, 537.0),
  ] {
    tab.resize(width, height)
    expect table_width(tab).round() == expected
  }
}
