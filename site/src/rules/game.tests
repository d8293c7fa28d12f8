import json
import ./clauses { Feat }
import ./played { red_drops, white_drops, win_table }
import ./shot { Angle, Power }

const six_clauses: List<Clause> = [
  :happens(Feat { ball: :white, deed: :touches_any }),
  white_drops,
  :happens(Feat { ball: :blue, deed: :drops }),
  :happens(Feat { ball: :green, deed: :drops }),
  :happens(Feat { ball: :blue, deed: :touches_any }),
  :happens(Feat { ball: :green, deed: :touches_any }),
]

// Claims the clause, and copies one of the crocodile's shots in which it did or didn't hold.
fn play_table(edit game: Game, clause: Clause, is_true: Bool) {
  game.add_clause(clause)
  game.shake()
  samples = samples_for(game.evening, game.table_number)
  game.shoot(samples.filter(it => clause.holds(it.events) == is_true)[0].shot)
}

test "a true claim pays the agreed price, and a false one pays nothing" {
  var game = Game(1)
  price = full_price([red_drops], samples_for(1, 1))
  play_table(edit game, red_drops, true)
  expect game.teeth == price and price > 0
  game.next_table()
  play_table(edit game, white_drops, false)
  expect game.teeth == price and game.round()?.verdict == :broken(white_drops)
}

test "a claim can't be changed after the handshake, nor a shot taken twice" {
  var game = Game(1)
  game.add_clause(red_drops)
  game.shake()
  game.add_clause(white_drops)
  game.remove_clause(red_drops)
  expect game.clauses == [red_drops]
  play_table(edit game, red_drops, false)
  play_table(edit game, red_drops, true)
  expect game.teeth == 0 and game.rounds.size == 1
}

test "there's no deal, shot or next table without a claim" {
  var game = Game(1)
  game.shake()
  game.shoot(Shot { angle: 0, power: 20 })
  game.next_table()
  game.buy(:boot)
  expect game == Game(1)
}

test "an evening has eight tables and three clauses, until the watch and the notebook are back" {
  var game = Game(1)
  for _ in 0..9 {
    _ = win_table(edit game, 2)
    game.next_table()
  }

  expect game.table_number == 8 and game.rounds.size == 8
  teeth = game.teeth
  game.buy(:watch)
  game.buy(:watch)
  expect game.teeth == teeth - 40 and game.table_count() == 10

  game.next_table()
  for clause in six_clauses { game.add_clause(clause) }
  expect game.clauses == six_clauses[..3]
  game.buy(:notebook)
  for clause in six_clauses { game.add_clause(clause) }
  expect game.clauses == six_clauses[..5]
}

test "he hears a clause that he has paid for, but shakes only on one that failed" {
  var game = Game(1)
  play_table(edit game, red_drops, true)
  game.next_table()
  play_table(edit game, white_drops, false)
  game.next_table()
  game.add_clause(red_drops)
  game.shake()
  expect game.clauses == [red_drops] and game.stage == :bargaining and game.seen_at() == 1

  game.remove_clause(red_drops)
  game.add_clause(white_drops)
  game.shake()
  expect game.stage == :aiming(full_price([white_drops], samples_for(1, 3)))
}

test "an evening keeps its number to the tenth table, and each round keeps its claim and shot" {
  var game = Game(4)
  for table_number in 1..=10 {
    expect not game.is_over()
    round = win_table(edit game, 2)
    expect game.evening == 4 and game.table_number == table_number
    expect game.round() == round

    if table_number == 8 {
      expect game.is_over()
      game.buy(:watch)
    }

    game.next_table()
  }

  expect game.is_over() and not game.is_won()
  expect game.table_number == 10 and game.stage == :judged
}

test "removing a clause leaves the others in their order" {
  var game = Game(1)
  for clause in six_clauses[..3] { game.add_clause(clause) }
  game.remove_clause(red_drops)
  game.remove_clause(six_clauses[0])
  expect game.clauses == six_clauses[1..3]
}

// The first release wrote this, after a win at each of two tables.
const first_release_save = `{"evening":1,"table_number":3,"stage":"bargaining","clauses":[],`
  + `"rounds":[{"clauses":[{"precedes":[{"ball":"red","deed":{"cushions":2}},`
  + `{"ball":"blue","deed":"touches_any"}]},{"happens":{"ball":"green","deed":{"cushions":1}}},`
  + `{"never_happens":{"ball":"red","deed":{"cushions":3}}}],"price":53,`
  + `"shot":{"angle":3286,"power":25},"verdict":"upheld"},`
  + `{"clauses":[{"precedes":[{"ball":"green","deed":{"cushions":2}},`
  + `{"ball":"red","deed":"touches_any"}]},{"happens":{"ball":"white","deed":{"touches":"blue"}}},`
  + `{"never_happens":{"ball":"white","deed":{"touches":"green"}}}],"price":53,`
  + `"shot":{"angle":306,"power":34},"verdict":"upheld"}],"returned":[],"teeth":106}`

test "an old save still loads, and its moves give the same game today" {
  saved = json.decode<Game>(first_release_save)
  var game = Game(1)
  for round in saved.rounds {
    for clause in round.clauses { game.add_clause(clause) }
    game.shake()
    game.shoot(round.shot)
    game.next_table()
  }

  expect game == saved and game.teeth == 106
}

test "a save may have a clause on its slip that he has paid for, which is worth nothing alone" {
  paid = `"clauses":[{"happens":{"ball":"green","deed":{"cushions":1}}}]`
  game = json.decode<Game>(first_release_save.replace(`"clauses":[]`, paid))
  expect game.teeth == 106 and game.seen_at() == 1 and game.price() == 0
}

fn shot_at(angle: Angle, power: Power = 25) -> Shot { Shot { angle, power } }

test "a table allows three rehearsals, however close, and a repeat spends nothing" {
  var game = Game(1)
  expect game.rehearsals_left() == 3 and not game.is_under_way()
  game.rehearse(shot_at(378))
  game.rehearse(shot_at(378))
  expect game.rehearsals_left() == 2 and game.is_under_way()
  for tried in [shot_at(378, power: 40), shot_at(379), shot_at(750)] { game.rehearse(tried) }
  expect game.rehearsals == [shot_at(378), shot_at(378, power: 40), shot_at(379)]
  expect game.rehearsals_left() == 0 and game.teeth == 0
}

test "the handshake ends the rehearsals, and the unused ones don't carry over" {
  var game = Game(1)
  game.rehearse(shot_at(0))
  game.add_clause(white_drops)
  game.shake()
  game.rehearse(shot_at(1))
  game.shoot(shot_at(750))
  game.rehearse(shot_at(750))
  expect game.rehearsals == [shot_at(0)] and game.rehearsals_left() == 0
  game.next_table()
  expect game.rehearsals.is_empty() and game.rehearsals_left() == 3
}

test "the real shot is refused within 0.2° of a rehearsal, which isn't a paid shot" {
  var game = Game(1)
  game.rehearse(shot_at(0))
  game.add_clause(white_drops)
  game.shake()
  for angle in [3599, 0, 1] { game.shoot(shot_at(angle)) }
  expect game.stage == :aiming(7)

  (angle, teeth, next_offer) = each((3598, 7, 0), (2, 0, 8))
  game.shoot(shot_at(angle))
  expect game.stage == :judged and game.teeth == teeth
  game.next_table()
  game.add_clause(white_drops)
  expect game.price() == next_offer
}

test "a save with a fourth rehearsal, or a real shot on his chalk, isn't loaded" {
  var game = Game(1)
  for angle in [10, 20, 30] { game.rehearse(shot_at(angle)) }
  play_table(edit game, white_drops, true)
  save = json.encode(game)
  expect json.try_decode<Game>(save) == game

  last = json.encode(shot_at(30))
  for forged in ["{last},{json.encode(shot_at(40))}", json.encode(game.rounds[0].shot)] {
    expect json.try_decode<Game>(save.replace(last, forged)) is none
  }
}
