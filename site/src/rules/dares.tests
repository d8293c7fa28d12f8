import ./samples { samples_for }

test "he has three dares in a row on any table" {
  samples = samples_for(each(1..=3), each(1..=4))
  var clauses = List<Clause>()
  for _ in 0..3 {
    dare = dare_for(clauses, samples) else panic("he had no dare")
    clauses.push(dare.clause)
  }

  expect 2 <= times_true(clauses, samples) <= 12
}

test "he has no dare for a claim that he has never seen" {
  feat = Feat { ball: :red, deed: :drops }
  expect dare_for([:happens(feat), :never_happens(feat)], samples_for(1, 1)) is none
}

test "he doesn't dare a clause that he has paid for" {
  samples = samples_for(1, 1)
  favorite = dare_for([], samples) else panic("he had no dare")
  expect dare_for([], samples, paid: [favorite.clause]) is some(next)
    and next.clause != favorite.clause
}
