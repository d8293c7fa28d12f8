// What the events say about a clause, for a player who is watching the replay.
import ./clauses { Clause, Feat, is_done }
import ./events { Event }
import ./wording { capitalized }

// Whether the clause holds, if the events so far have settled that.
pub fn settled(clause: Clause, so_far: [Event]) -> Bool? {
  // A clause is settled as soon as anything that it names has been done, and no sooner.
  claim (result is not none) == match clause {
    :happens(feat) | :never_happens(feat) => is_done(feat, so_far)
    :precedes(first, second) => is_done(first, so_far) or is_done(second, so_far)
  }

  // No promise goes unmarked once it has been kept, and no denial once it has been broken.
  claim if clause.holds(so_far) != clause.holds([]) { result == clause.holds(so_far) }

  is_settled = match clause {
    :happens(feat) | :never_happens(feat) => feat.done_at(so_far) is not none
    :precedes(first, second) =>
      first.done_at(so_far) is not none or second.done_at(so_far) is not none
  }

  if is_settled { clause.holds(so_far) } else { none }
}

// A tick or a cross that's shown while the balls roll is never taken back.
pub proof fn what_is_settled_stays_settled(clause: Clause, events: [Event], seen: Size) {
  require seen <= events.size
  claim if settled(clause, events[..seen]) is some(holds) { clause.holds(events) == holds }
  claim if settled(clause, events[..seen]) is some(holds) { settled(clause, events) == holds }
}

// A sentence that says what became of the clause, and numbers the events that show it.
pub fn explain(clause: Clause, events: [Event]) -> Text {
  text = match clause {
    :happens(feat) | :never_happens(feat) => account(feat, events)
    :precedes(first, second) => explain_order(first, second, events)
  }

  "{capitalized(text)}."
}

// The same for a shot that's still rolling, so it's silent about whatever hasn't been done yet.
pub fn explain_so_far(clause: Clause, so_far: [Event]) -> Text {
  if settled(clause, so_far) is none { return "Not settled yet…" }
  match clause {
    :precedes(first, second) if second.done_at(so_far) is none => explain(:happens(first), so_far)
    :precedes(first, second) if first.done_at(so_far) is none => explain(:happens(second), so_far)
    else => explain(clause, so_far)
  }
}

fn explain_order(first: Feat, second: Feat, events: [Event]) -> Text {
  match (first.done_at(events), second.done_at(events)) {
    (none, none) => account(first, events)
    (some(first_at), some(second_at)) if first_at == second_at =>
      "both happened at event {first_at + 1}, so neither came first"
    else => "{account(first, events)}, and {account(second, events)}"
  }
}

fn account(feat: Feat, events: [Event]) -> Text {
  at = feat.done_at(events) else return shortfall(feat, events)
  deed = match feat.deed {
    :touches_any => if feat.ball == :white { "touched a ball" } else { "moved" }
    :touches(other) => "touched {other.name}"
    :cushions(count) => "hit its {["first", "second", "third", "fourth"][count - 1]} cushion"
    :drops => "was pocketed"
  }

  "{feat.ball.name} {deed} at event {at + 1}"
}

fn shortfall(feat: Feat, events: [Event]) -> Text {
  name = feat.ball.name
  steps = events.count(event => feat.counts(event))
  match feat.deed {
    :touches_any => if feat.ball == :white { "white touched no ball" } else { "{name} never moved" }
    :touches(other) => "{name} never touched {other.name}"
    :cushions(_) if steps == 0 => "{name} hit no cushion"
    :cushions(_) => "{name} hit only {steps.with_noun("cushion", "cushions")}"
    :drops => "{name} stayed on the table"
  }
}
