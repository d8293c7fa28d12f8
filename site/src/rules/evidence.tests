const red_banks_twice = Feat { ball: :red, deed: :cushions(2) }
const blue_moves = Feat { ball: :blue, deed: :touches_any }
const green_drops = Feat { ball: :green, deed: :drops }

const shot: List<Event> = [
  :collision(:white, :red), :cushion(:red), :collision(:red, :blue), :cushion(:red),
]

test "a clause is settled by the event that decides it, and no sooner" {
  race = Clause.precedes(red_banks_twice, blue_moves)
  expect settled(race, shot[..2]) is none and settled(race, shot[..3]) == false
  expect settled(:happens(blue_moves), shot[..3]) == true
  expect settled(:never_happens(blue_moves), shot[..3]) == false
  expect settled(:never_happens(green_drops), shot) is none
}

test "an explanation names the event that decided the clause" {
  expect explain(:happens(red_banks_twice), shot) == "Red hit its second cushion at event 4."
  expect explain(:precedes(red_banks_twice, blue_moves), shot)
    == "Red hit its second cushion at event 4, and blue moved at event 3."
  expect explain(:precedes(blue_moves, green_drops), shot)
    == "Blue moved at event 3, and green stayed on the table."
  expect explain(:precedes(Feat { ball: :red, deed: :touches(:blue) }, blue_moves), shot)
    == "Both happened at event 3, so neither came first."
}

test "white is said to touch a ball, and the others to move" {
  white_touches = Clause.happens(Feat { ball: :white, deed: :touches_any })
  expect explain(white_touches, shot) == "White touched a ball at event 1."
  expect explain(white_touches, []) == "White touched no ball."
  expect explain(:happens(blue_moves), shot[..2]) == "Blue never moved."
}

test "an explanation names the right ball and the right cushion" {
  red_touches_blue = Clause.happens(Feat { ball: :red, deed: :touches(:blue) })
  expect explain(red_touches_blue, shot) == "Red touched blue at event 3."
  expect explain(red_touches_blue, shot[..2]) == "Red never touched blue."

  long_run = List.filled(4, Event.cushion(:green)) + [Event.pocketing(:green)]
  expect explain(:happens(green_drops), long_run) == "Green was pocketed at event 5."
  (count, ordinal) = each((1, "first"), (2, "second"), (3, "third"), (4, "fourth"))
  expect explain(:happens(Feat { ball: :green, deed: :cushions(count) }), long_run)
    == "Green hit its {ordinal} cushion at event {count}."
}

test "an explanation says how far a feat fell short" {
  expect explain(:happens(red_banks_twice), shot[..3]) == "Red hit only 1 cushion."
  expect explain(:precedes(red_banks_twice, green_drops), []) == "Red hit no cushion."
  expect explain(:never_happens(green_drops), shot) == "Green stayed on the table."
}
