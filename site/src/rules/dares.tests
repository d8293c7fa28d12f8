import ./samples { samples_for }
import ./shot { Shot }

test "he has three dares in a row on any table" {
  samples = samples_for(each(1..=3), each(1..=4))
  var clauses = List<Clause>()
  for _ in 0..3 {
    dare = dare_for(clauses, samples, []) else panic("he had no dare")
    clauses.push(dare.clause)
  }

  expect 2 <= times_true(clauses, samples) <= 12
}

test "he has no dare for a claim that he has never seen" {
  feat = Feat { ball: :red, deed: :drops }
  expect dare_for([:happens(feat), :never_happens(feat)], samples_for(1, 1), []) is none
}

test "he doesn't dare a claim that's true of a shot that he has paid for" {
  samples = samples_for(1, 1)
  favorite = dare_for([], samples, []) else panic("he had no dare")
  events = samples.filter(it => favorite.clause.holds(it.events))[0].events
  paid = [PaidShot { table_number: 1, events }]
  expect dare_for([], samples, paid) is some(next) and not next.clause.holds(events)
  expect dare_for([favorite.clause], samples, paid) is some(way_out)
    and not way_out.clause.holds(events)
}

test "he dares a clause that sets the claim apart, even if it was true in all the same samples" {
  shot = Shot { angle: 0, power: 10 }
  samples = List.filled(8, Sample { shot, events: [:pocketing(:white), :cushion(:red)] })
  paid = [PaidShot { table_number: 1, events: [:pocketing(:white)] }]
  claimed = [Clause.happens(Feat { ball: :white, deed: :drops })]
  expect dare_for(claimed, samples, []) is none
  expect dare_for(claimed, samples, paid)
    == Dare { clause: :happens(Feat { ball: :red, deed: :cushions(1) }), price: 49 }
}
