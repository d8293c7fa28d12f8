// A tab that's asleep, or that Back returns to, has missed the moves that were made in another.
import json
import test_tabs { BrowserTab, css, wait }
import ./helpers { is_saved, open_saved, shoot }
import ./rules/clauses { Clause, Feat }
import ./rules/game { Game }
import ./rules/played { after_rehearsing, after_winning, red_drops }
import ./rules/shot { Shot }

with test_tabs

const white_rebounds = Clause.happens(Feat { ball: :white, deed: :cushions(1) })

// This is how a fresh page aims. It doesn't pocket red on either of the first two tables.
const unaimed = Shot { angle: 0, power: 25 }

// Goes on to the next table, if this one has had its shot, and says the clause.
fn after_saying(take game: Game, clause: Clause) -> Game {
  game.next_table()
  game.add_clause(clause)
  game
}

fn after_shaking(take game: Game, clause: Clause) -> Game {
  game = after_saying(game, clause)
  game.shake()
  game
}

fn after_shooting(take game: Game, clause: Clause) -> Game {
  game = after_shaking(game, clause)
  game.shoot(unaimed)
  game
}

fn catch_up(tab: BrowserTab, game: Game) { tab.store(:local, "game", json.encode(game)) }

fn miss(tab: BrowserTab, game: Game) {
  tab.store(:local, "game", json.encode(game), is_heard: false)
}

test "a tab that was left on his shot shows the player's own at the next table" {
  lost = after_shooting(Game(1), red_drops)
  tab = open_saved(lost)
  tab.click("Watch him make it come true")
  wait(8s)

  catch_up(tab, after_shaking(lost, red_drops))
  shoot(tab)
  expect tab.texts(css(".failed small")) == ["Red stayed on the table."]
  expect tab.is_visible("On my next shot…")
}

test "however a replay was left, a tab that catches up shows what a reload would" {
  set_time_limit(120s)
  lost = after_shooting(Game(1), red_drops)
  later_games = [
    Game(2),
    after_shaking(Game(1), red_drops),
    after_shaking(lost, red_drops),
    after_shooting(lost, red_drops),
    after_shooting(lost, white_rebounds),
    after_shooting(Game(1), white_rebounds),
    after_shooting(Game(2), red_drops),
  ]

  last_press = each("Watch him make it come true", "Replay", "1 White hits a cushion", "Practice")
  tab = open_saved(lost)
  for game in later_games {
    catch_up(tab, lost)
    tab.click(last_press)
    catch_up(tab, game)
    shown = tab.screen()
    tab.reload()
    expect shown == tab.screen()
  }
}

test "a tab that's behind doesn't shake on a claim that it wasn't showing" {
  tab = open_saved(after_saying(Game(1), red_drops))
  miss(tab, after_saying(Game(1), white_rebounds))
  expect tab.texts(css(".offer strong")) == ["27 teeth"]
  tab.click("Shake on it")
  expect tab.texts(css(".offer strong")) == ["1 tooth"] and tab.is_visible("Shake on it")
}

test "no move is made in a game that the player hasn't been shown" {
  set_time_limit(120s)
  said = after_saying(after_winning(1), red_drops)
  shaken = after_shaking(said, red_drops)
  lost = after_shooting(said, red_drops)
  said_later = after_saying(lost, red_drops)
  moves = [
    ("Add", said, said_later),
    ("Say it", said, said_later),
    ("Remove: red is pocketed", said, said_later),
    ("Rehearse", Game(1), after_rehearsing([10, 20, 30])),
    ("Rehearse", said, shaken),
    ("Shake on it", said, said_later),
    ("Shoot", shaken, after_shaking(lost, red_drops)),
    ("Shoot", shaken, lost),
    ("Next table", lost, after_shooting(lost, red_drops)),
    ("Left boot: Pay 10 teeth", said, said_later),
    ("Start afresh", Game(1), said_later),
  ]

  tab = open_saved(said)
  for (button, shown, newest) in moves {
    catch_up(tab, shown)
    if button == "Start afresh" { tab.click("Evening 1") }
    miss(tab, newest)
    tab.click(button)
    expect is_saved(tab, newest)

    // The press brings the tab up to date, and does nothing else.
    screen = tab.screen()
    tab.reload()
    expect screen == tab.screen()
  }
}

test "a rehearsal that's rolling is cleared away when another tab moves on" {
  tab = open_saved(Game(1))
  for game in [Game(1), after_rehearsing([750]), after_shaking(after_rehearsing([0]), red_drops)] {
    catch_up(tab, Game(1))
    tab.click("Rehearse")
    wait(1s)
    catch_up(tab, game)
    shown = tab.screen()
    tab.reload()
    expect shown == tab.screen()
  }
}
