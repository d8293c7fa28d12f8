import ./clauses { Feat }
import ./samples { samples_for }
import ./shot { Shot }

const red_drops = Feat { ball: :red, deed: :drops }

expect [0, 1, 8, 40, 100, 399, 400].map(count => price_for(count)) == [100, 89, 49, 15, 6, 1, 0]

test "a sample counts only if every clause holds in it" {
  shot = Shot { angle: 0, power: 10 }
  samples = [
    Sample { shot, events: [:pocketing(:red)] },
    Sample { shot, events: [:pocketing(:red), :pocketing(:blue)] },
    Sample { shot, events: [] },
  ]
  blue_stays_up = Clause.never_happens(Feat { ball: :blue, deed: :drops })
  expect times_true([], samples) == 3
  expect times_true([:happens(red_drops)], samples) == 2
  expect times_true([:happens(red_drops), blue_stays_up], samples) == 1
}

test "he pays nothing for saying nothing, and no more for saying a thing twice" {
  samples = samples_for(1, 1)
  clause = Clause.happens(red_drops)
  expect offer([], samples, []) == 0
  expect offer([clause], samples, []) > 0
  expect offer([clause, clause], samples, []) == offer([clause], samples, [])
}

test "a claim is seen only if one paid shot fits all of it" {
  samples = samples_for(1, 3)
  blue_drops = Feat { ball: :blue, deed: :drops }
  paid = [
    PaidShot { table_number: 1, events: [:pocketing(:red)] },
    PaidShot { table_number: 2, events: [:pocketing(:blue)] },
  ]
  both: List<Clause> = [:happens(red_drops), :happens(blue_drops)]
  expect offer(both[..1], samples, paid) == 0 and seen_at(both[..1], paid) == 1
  expect offer(both[1..], samples, paid) == 0 and seen_at(both[1..], paid) == 2
  expect offer(both, samples, paid) == full_price(both, samples) and seen_at(both, paid) is none
}
