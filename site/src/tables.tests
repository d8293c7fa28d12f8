// What the page shows has to come from the table that's being played. A mix-up can't be seen on
// the first table of evening 1, so these tests go to later evenings and tables.
import test_tabs { BrowserTab, css }
import ./helpers { offer, open_game, open_saved, say, shoot, start_afresh, turn_to }
import ./rules/events { Ball, Event }
import ./rules/game { Evening }
import ./rules/physics
import ./rules/played { after_winning, white_drops }
import ./rules/samples { layout_for, samples_for }
import ./rules/shot { Shot }
import ./rules/wording { capitalized, event_text }

with test_tabs

// White was pocketed at every earlier table, so he hasn't seen a claim that says it won't be.
fn open_table(evening: Evening, table_number: Int) -> BrowserTab {
  opening = [white_drops]
  open_saved(after_winning(table_number - 1, evening: evening, opening: opening, buys_watch: true))
}

fn price_of(count: Int) -> Int { (2 * (400 - count)).ceil_div(count + 8) }

// Most of these tests claim the first two: red moves, and white is not pocketed.
fn is_true(events: [Event]) -> Bool {
  events.any(event => event.involves(:red)) and not events.has(:pocketing(:white))
}

fn say_the_claim(tab: BrowserTab) {
  say(tab, "red", "moves")
  say(tab, "white", "is pocketed", timing: "never happens")
}

fn expect_balls_of(tab: BrowserTab, evening: Int, table_number: Int) {
  for ball in Ball.all {
    spot = layout_for(evening, table_number).spot(ball)
    expect tab.attribute(css(".ball.{ball.name}"), "transform")
      == "translate({spot.x.round_to(1)} {spot.y.round_to(1)})"
  }
}

// Says the claim, and reads back the balls, the offer, the scales and the trails.
fn expect_bargaining_at(tab: BrowserTab, evening: Int, table_number: Int) {
  samples = samples_for(evening, table_number)
  count = samples.count(it => is_true(it.events))
  price = price_of(count)

  say_the_claim(tab)
  expect_balls_of(tab, evening, table_number)
  expect offer(tab) == ["True in {count} of his 400 shots", "{price} teeth"]
  expect tab.has_text(css(".remark"), " {count} times")
  expect tab.count(css(".scale.lit")) == count
  for index, sample in samples[..20] {
    expect (tab.count(css(".scale.lit:nth-child({index + 1})")) == 1) == is_true(sample.events)
  }

  trails = samples[380..].filter(it => is_true(it.events)).map(sample => {
    replay = physics.play(layout_for(evening, table_number), sample.shot)
    "M" + replay.path(:red, 1.0).map(at => at.svg_point()).join(" ")
  })

  expect not trails.is_empty()
  expect tab.attribute(css(".batch:last-child .red"), "d") == trails.join(" ")

  tab.click("Shake on it")
  expect offer(tab) == ["Agreed, if it all comes true", "{price} teeth"]
}

test "the offer, the scales, the trails and the handshake are this table's, on any evening" {
  set_time_limit(120s)
  (evening, table_number) = each((2, 1), (4, 3), (13, 9), (9999, 10))
  expect_bargaining_at(open_table(evening, table_number), evening, table_number)
}

test "the compass points along just the shots in which the whole claim came true" {
  tab = open_table(27, 3)
  tab.click("Compass: Pay 30 teeth")
  say_the_claim(tab)
  tab.click("Shake on it")

  shots = samples_for(27, 3).filter(it => is_true(it.events)).map(it => it.shot)
  expect tab.count(css(".bearing")) == shots.size
  for index, shot in shots[..5] {
    ray = css(".bearing:nth-child({index + 1})")
    expect tab.attribute(ray, "transform") == "rotate({F64(shot.angle) / 10.0})"
    expect tab.attribute(ray, "d") == "M26 0 h{2 * shot.power}"
  }
}

test "with the notebook, the fourth and fifth clauses count toward the offer too" {
  tab = open_table(8, 2)
  tab.click("Notebook: Pay 25 teeth")
  say_the_claim(tab)
  say(tab, "white", "hits a cushion")
  say(tab, "blue", "moves", timing: "never happens")
  say(tab, "green", "moves", timing: "never happens")

  count = samples_for(8, 2).count(
    it => is_true(it.events)
      and it.events.has(:cushion(:white))
      and not it.events.any(event => event.involves(:blue) or event.involves(:green))
  )
  expect offer(tab) == ["True in {count} of his 400 shots", "{price_of(count)} teeth"]
  expect tab.count(css(".scale.lit")) == count
  tab.click("Shake on it")
  expect tab.texts(css(".offer strong")) == ["{price_of(count)} teeth"]
}

test "they follow the player to another evening, and on to its next table" {
  tab = open_game()
  start_afresh(tab, 318)
  expect tab.is_visible("Evening 318")
  expect_bargaining_at(tab, 318, 1)
  shoot(tab)
  expect tab.is_visible("Your claim failed")
  tab.click("Next table")
  expect_bargaining_at(tab, 318, 2)
}

test "on a later evening, he shakes on the price of his dare, and pays it" {
  tab = open_saved(after_winning(1, evening: 52))
  var dared = List<Text>()
  for _ in 0..3 {
    dared = tab.texts(css(".dare strong"))
    tab.click("Say it")
  }

  tab.click("Shake on it")
  expect tab.texts(css(".offer strong")) == dared

  // This is the game in which the same dares were taken, and then one of his own shots.
  won = after_winning(2, evening: 52)
  shot = won.rounds[1].shot
  turn_to(tab, shot.angle)
  tab.type("Power", "{shot.power}")
  shoot(tab)
  expect offer(tab) == ["You told him truly", "+{dared[0]}"]
  expect tab.texts(css(".tally strong")) == ["{won.teeth} teeth"]
}

test "the replay is of the shot that was taken on this table, even after a reload" {
  tab = open_table(640, 3)
  say_the_claim(tab)
  tab.click("Shake on it")
  shot = Shot { angle: 3573, power: 44 }
  turn_to(tab, shot.angle)
  tab.type("Power", "{shot.power}")
  shoot(tab)

  events = physics.play(layout_for(640, 3), shot).events()
  var listed = List<Text>()
  for at, event in events { listed.push("{at + 1} {capitalized(event_text(event))}") }
  expect tab.texts(css(".events li")) == listed
  tab.reload()
  expect tab.texts(css(".events li")) == listed
  expect tab.is_visible("You told him truly") == is_true(events)
  expect (tab.count(css(".held")) == 2) == is_true(events)
  tab.type("Moment of the replay", "0")
  expect_balls_of(tab, 640, 3)
}
