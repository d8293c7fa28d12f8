// Steps for the page tests. On the first table of evening 1, white is at (345.1, 186.3), red is at
// (552.8, 319.9), blue is at (77.6, 199.5) and green is at (440.9, 103.9).
import json
import test_tabs { BrowserTab, css, open_blank_tab, open_tab, wait }
import ./rules/belongings { Belonging }
import ./rules/clauses { Clause, all_hold }
import ./rules/dares { dare_for }
import ./rules/game { Evening, Game }
import ./rules/samples { samples_for }
import ./rules/shot { Angle, Shot }

pub fn open_game(browser: Str = "tab", at: Str = "/") -> BrowserTab {
  tab = open_tab(at, browser: browser)
  tab.set_frame_rate(5)
  tab
}

pub fn open_saved(game: Game, at: Str = "/") -> BrowserTab {
  open_stored(json.encode(game), at: at)
}

pub fn open_stored(save: Str, at: Str = "/") -> BrowserTab {
  tab = open_blank_tab()
  tab.store(:local, "game", save)
  tab.visit(at)
  tab.set_frame_rate(5)
  tab
}

// An evening, after taking all of his dares at this many tables and copying one of his shots at
// each. Every claim begins with the clauses in `opening`.
pub fn after_winning(
  tables: Int,
  evening: Evening = 1,
  opening: [Clause] = [],
  buys_watch: Bool = false,
) -> Game {
  var game = Game(evening)
  for _ in 0..tables {
    samples = samples_for(evening, game.table_number)
    for clause in opening { game.add_clause(clause) }
    while game.has_room() and dare_for(game.clauses, samples, game.paid_shots()) is some(dare) {
      game.add_clause(dare.clause)
    }

    game.shake()
    game.shoot(samples.filter(it => all_hold(game.clauses, it.events))[0].shot)
    if buys_watch and game.is_last_table() { game.buy(:watch) }
    game.next_table()
  }

  game
}

// Evening 1 after its eighth shot, with 59 teeth and nothing bought. It takes three of his dares at
// the first table and one at each of the others, and every shot is at 328.6°.
pub fn evening_of_59_teeth() -> Game {
  var game = Game(1)
  for table_number in 1..=8 {
    samples = samples_for(1, table_number)
    for _ in 0..if table_number == 1 { 3 } else { 1 } {
      dare = dare_for(game.clauses, samples, game.paid_shots()) else panic("he had no dare")
      game.add_clause(dare.clause)
    }

    game.shake()
    game.shoot(Shot { angle: 3286, power: 25 })
    game.next_table()
  }

  game
}

// Evening 1 with its tables run out and nothing affordable, and with everything bought back.
pub fn finished_games() -> List<Game> {
  var spent = evening_of_59_teeth()
  for thing in [Belonging.compass, Belonging.boot] { spent.buy(thing) }
  var won = after_winning(6)
  for thing in Belonging.all { won.buy(thing) }
  [spent, won]
}

pub fn say(tab: BrowserTab, ball: Str, deed: Str, timing: Str = "happens") {
  tab.click("Ball: {ball}")
  tab.type("What it does", deed)
  tab.click(timing)
  tab.click("Add")
}

pub fn aim_at(tab: BrowserTab, x: F64, y: F64) {
  tab.point_at(css("#billiards"), x, y)
  tab.pointer_down()
  tab.pointer_up()
}

// Turns the cue by its keys, from wherever it is, to this many tenths of a degree.
pub fn turn_to(tab: BrowserTab, angle: Int) {
  shown = tab.texts(css(".direction output"))[0].replace("°", "").replace(".", "")
  turn = (angle - (shown.to_int() else panic("not a number")) + 1800).floor_mod(3600) - 1800
  key = if turn < 0 { "left" } else { "right" }
  tab.focus(css("#billiards"))
  for _ in 0..turn.abs() / 10 { tab.press(key) }
  for _ in 0..turn.abs() % 10 { tab.press("shift+{key}") }
}

pub fn rehearse(tab: BrowserTab, angle: Int) {
  turn_to(tab, angle)
  tab.click("Rehearse")
  wait(8s)
}

// Evening 1, after rehearsing each of these directions at 2.5 lengths.
pub fn after_rehearsing(angles: [Angle]) -> Game {
  var game = Game(1)
  for angle in angles { game.rehearse(Shot { angle, power: 25 }) }
  game
}

pub fn caption(tab: BrowserTab) -> Text { tab.texts(css(".caption"))[0] }

pub fn shoot(tab: BrowserTab) {
  tab.click("Shoot")
  wait(8s)
}

// At 2.5 lengths straight to the right, white hits a cushion and comes back into blue. So the first
// clause comes true at once, the second fails next, and the third holds when the balls stop.
pub fn shake_on_mixed_claim(tab: BrowserTab) {
  say(tab, "white", "hits a cushion")
  say(tab, "blue", "moves", timing: "never happens")
  say(tab, "green", "is pocketed", timing: "never happens")
  tab.click("Shake on it")
}
