// What the crocodile offers for a claim. He pays in teeth, of which he has plenty.
import ./clauses { Clause, all_hold }
import ./samples { Sample, sample_count }

pub const top_price = 100

pub type Price = Int where 0 <= it <= top_price

// A claim that came true this often fetches about half of the top price.
const half_price_count = 8

pub fn times_true(clauses: [Clause], samples: [Sample]) -> Size {
  samples.count(sample => all_hold(clauses, sample.events))
}

// The odds against the claim, softened so that one he has never seen still has a price.
pub fn price_for(count: Size) -> Price {
  claim (result == 0) == (count >= sample_count)
  claim (result == top_price) == (count == 0)

  if count >= sample_count { return 0 }
  misses = sample_count - count
  (top_price * half_price_count * misses).ceil_div(sample_count * (count + half_price_count))
}

pub fn offer(clauses: [Clause], samples: [Sample]) -> Price {
  price_for(times_true(clauses, samples))
}

pub proof fn rarer_never_pays_less(rarer: Size, commoner: Size) {
  require rarer <= commoner
  claim price_for(rarer) >= price_for(commoner)
}

pub proof fn adding_a_clause_never_lowers_the_offer(
  shorter: [Clause],
  longer: [Clause],
  samples: [Sample],
) {
  require every clause in shorter { longer.has(clause) }
  claim offer(longer, samples) >= offer(shorter, samples)
}
