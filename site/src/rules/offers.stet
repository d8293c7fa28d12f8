// What the crocodile offers for a claim. He pays in teeth, of which he has plenty.
import ./clauses { Clause, all_hold, judge }
import ./events { Event }
import ./samples { Sample, sample_count }

pub const top_price = 100

pub type Price = Int where 0 <= it <= top_price

// A claim that came true this often fetches about half of the top price.
const half_price_count = 8

pub fn times_true(clauses: [Clause], samples: [Sample]) -> Size {
  // His shots are counted by the judge who will rule on the player's.
  claim result == samples.count(sample => judge(clauses, sample.events) == :upheld)

  samples.count(sample => all_hold(clauses, sample.events))
}

pub fn true_samples(clauses: [Clause], samples: [Sample]) -> List<Sample> {
  claim result.size == times_true(clauses, samples)
  claim every sample in result {
    samples.has(sample) and judge(clauses, sample.events) == :upheld
  }

  samples.filter(sample => all_hold(clauses, sample.events))
}

// The odds against the claim, softened so that one he has never seen still has a price.
pub fn price_for(count: Size) -> Price {
  claim (result == 0) == (count >= sample_count)
  claim (result == top_price) == (count == 0)

  // It's 2 × (400 − count) / (count + 8), rounded up.
  claim if count <= 400 {
    (result - 1) * (count + 8) < 2 * (400 - count) <= result * (count + 8)
  }

  if count >= sample_count { return 0 }
  misses = sample_count - count
  (top_price * half_price_count * misses).ceil_div(sample_count * (count + half_price_count))
}

// What a claim is worth if he hasn't paid for it before.
pub fn full_price(clauses: [Clause], samples: [Sample]) -> Price {
  // Only the number of his shots that the judge would uphold matters.
  claim result == price_for(samples.count(sample => judge(clauses, sample.events) == :upheld))

  // He pays nothing only for a sure thing, and his top price only for what he has never seen.
  claim if samples.size == sample_count {
    (result == 0) == every sample in samples { all_hold(clauses, sample.events) }
  }

  claim (result == top_price) == every sample in samples { not all_hold(clauses, sample.events) }

  price_for(times_true(clauses, samples))
}

// A shot of the player's, at an earlier table this evening, whose claim was upheld.
pub data PaidShot { table_number: Int, events: List<Event> }

// The first table at which he paid for a shot that would have made this claim true.
pub fn seen_at(clauses: [Clause], paid: [PaidShot]) -> Int? {
  claim (result is none) == every shot in paid { judge(clauses, shot.events) != :upheld }
  claim if result is some(earliest) {
    (any shot in paid {
      shot.table_number == earliest and all_hold(clauses, shot.events)
    })
      and every shot in paid {
        shot.table_number >= earliest or not all_hold(clauses, shot.events)
      }
  }

  paid.filter(shot => all_hold(clauses, shot.events)).map(shot => shot.table_number).min()
}

pub fn offer(clauses: [Clause], samples: [Sample], paid: [PaidShot]) -> Price {
  spec is_seen = any shot in paid { judge(clauses, shot.events) == :upheld }
  claim result == if is_seen { 0 } else { full_price(clauses, samples) }

  if seen_at(clauses, paid) is none { full_price(clauses, samples) } else { 0 }
}

pub proof fn rarer_never_pays_less(rarer: Size, commoner: Size) {
  require rarer <= commoner
  claim price_for(rarer) >= price_for(commoner)
}

pub proof fn adding_a_clause_never_lowers_the_offer(
  shorter: [Clause],
  longer: [Clause],
  samples: [Sample],
  paid: [PaidShot],
) {
  require every clause in shorter { longer.has(clause) }
  claim offer(longer, samples, paid) >= offer(shorter, samples, paid)
}
