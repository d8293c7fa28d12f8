// The crocodile's side of the bargaining: he names one more clause, and a better price for it.
import ./clauses { Clause, Feat, all_hold, feats_of }
import ./events { Ball }
import ./offers { PaidShot, Price, offer, seen_at, times_true }
import ./samples { Sample }

pub data Dare { clause: Clause, price: Price }

// He likes a clause that rules out about three in four of the shots that are still true.
pub fn dare_for(clauses: [Clause], samples: [Sample], paid: [PaidShot]) -> Dare? {
  // He quotes the real price, it's a raise, and he has seen the whole claim come true.
  claim if result is some(dare) {
    dare.price == offer(clauses + [dare.clause], samples, paid)
      and dare.price > offer(clauses, samples, paid)
      and times_true(clauses + [dare.clause], samples) > 0
  }

  // It's a new clause, and none of the shots that he has paid for would make the whole claim true.
  claim if result is some(dare) {
    not clauses.has(dare.clause)
      and every shot in paid { not all_hold(clauses + [dare.clause], shot.events) }
  }

  still_true = samples.filter(sample => all_hold(clauses, sample.events))
  wanted = still_true.size.ceil_div(4)
  fresh = candidates().filter(it => seen_at(clauses + [it], paid) is none)

  // The paid shots may have ruled out all the near misses, so an impossible clause comes last.
  clause = try fresh.min_by(it => {
    count = times_true([it], still_true)
    (count == 0, (count - wanted).abs())
  })

  longer = clauses + [clause]
  price = offer(longer, samples, paid)
  if price <= offer(clauses, samples, paid) or times_true(longer, samples) == 0 { return none }
  Dare { clause, price }
}

fn candidates() -> List<Clause> {
  feats = Ball.all.flat_map(feats_of)
  var clauses = feats.flat_map(feat => [Clause.happens(feat), Clause.never_happens(feat)])
  for ball in Ball.all {
    for other in [Ball.red, Ball.blue, Ball.green] {
      clauses.push(
        :precedes(Feat { ball, deed: :cushions(2) }, Feat { ball: other, deed: :touches_any })
      )
    }
  }

  clauses
}
