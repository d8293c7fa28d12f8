const red_banks_twice = Feat { ball: :red, deed: :cushions(2) }
const blue_moves = Feat { ball: :blue, deed: :touches_any }
const green_moves = Feat { ball: :green, deed: :touches_any }

// Red hits two cushions before blue moves, and nothing touches green.
const banks_first = Clause.precedes(red_banks_twice, blue_moves)
const spares_green = Clause.never_happens(green_moves)

fn verdict(events: [Event]) -> Verdict { judge([banks_first, spares_green], events) }

test "the order of the events decides a claim" {
  expect verdict([:cushion(:red), :cushion(:red), :collision(:red, :blue)]) == :upheld
  expect verdict([:cushion(:red), :collision(:red, :blue), :cushion(:red)]) == :broken(banks_first)
}

test "another ball's cushions don't count" {
  expect verdict([:cushion(:red), :cushion(:white)]) == :broken(banks_first)
}

test "the first feat has to happen, but the second needn't" {
  expect verdict([:cushion(:red), :cushion(:red)]) == :upheld
  expect verdict([]) == :broken(banks_first)
}

test "a later clause is named if it's the one that failed" {
  events: List<Event> = [:cushion(:red), :cushion(:red), :collision(:white, :green)]
  expect verdict(events) == :broken(spares_green)
}

test "a tie isn't before" {
  white_hits_blue = Feat { ball: :white, deed: :touches(:blue) }
  expect not Clause.precedes(white_hits_blue, blue_moves).holds([:collision(:white, :blue)])
  expect not Clause.precedes(blue_moves, white_hits_blue).holds([:collision(:white, :blue)])
}

test "two balls touch whichever ran into the other" {
  clause = Clause.happens(Feat { ball: :blue, deed: :touches(:red) })
  expect clause.holds([:collision(:red, :blue)]) and clause.holds([:collision(:blue, :red)])
  expect not clause.holds([:collision(:white, :red), :collision(:white, :blue)])
}

test "a pocket is neither a cushion nor a touch" {
  events: List<Event> = [:pocketing(:white)]
  expect Clause.happens(Feat { ball: :white, deed: :drops }).holds(events)
  expect not Clause.happens(Feat { ball: :red, deed: :drops }).holds(events)
  expect not Clause.happens(Feat { ball: :white, deed: :cushions(1) }).holds(events)
  expect not Clause.happens(Feat { ball: :white, deed: :touches_any }).holds(events)
}

test "when both clauses fail, he names the one that was said first" {
  events: List<Event> = [:collision(:white, :green), :collision(:green, :blue)]
  expect judge([banks_first, spares_green], events) == :broken(banks_first)
  expect judge([spares_green, banks_first], events) == :broken(spares_green)
}
