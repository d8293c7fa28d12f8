// The clauses that a claim is built from, and how they are judged.
import json { Json }
import ./events { Ball, Event }

pub type CushionCount = Int where 1 <= it <= 4

// A ball at rest moves only when another touches it, so `touches_any` also stands for "moves".
pub type Deed = touches_any | touches(Ball) | cushions(CushionCount) | drops
Deed is Json

// Something that one ball may do during a shot, such as "red hits two cushions".
pub data Feat { ball: Ball, deed: Deed }
Feat is Json

pub type Clause = happens(Feat) | never_happens(Feat) | precedes(first: Feat, second: Feat)
Clause is Json

// A broken claim can't be written without the clause that broke it.
pub type Verdict = upheld | broken(Clause)
Verdict is Json

pub fn feats_of(ball: Ball) -> List<Feat> {
  var deeds: List<Deed> = [:touches_any]
  for other in Ball.all {
    if other != ball { deeds.push(:touches(other)) }
  }

  for count in 1..=4 { deeds.push(:cushions(count)) }
  deeds.push(:drops)
  deeds.map(deed => Feat { ball, deed })
}

// Whether this event is a step toward the feat.
pub fn Feat.counts(self, event: Event) -> Bool {
  match @deed {
    :touches_any => event is :collision(a, b) and (a == @ball or b == @ball)
    :touches(other) => event == :collision(@ball, other) or event == :collision(other, @ball)
    :cushions(_) => event == :cushion(@ball)
    :drops => event == :pocketing(@ball)
  }
}

fn Feat.steps_needed(self) -> Int {
  if @deed is :cushions(count) { count } else { 1 }
}

// What each phrase means. The claims rely on this, so it shares nothing with the code above.
pub spec fn is_done(feat: Feat, events: [Event]) -> Bool {
  ball = feat.ball
  match feat.deed {
    :touches_any => any other: Ball { have_touched(ball, other, events) }
    :touches(other) => have_touched(ball, other, events)
    :cushions(count) => events.count(event => event == :cushion(ball)) >= count
    :drops => events.has(:pocketing(ball))
  }
}

spec fn have_touched(one: Ball, other: Ball, events: [Event]) -> Bool {
  events.has(:collision(one, other)) or events.has(:collision(other, one))
}

// The position of the event that completes the feat, if any does.
pub fn Feat.done_at(self, events: [Event]) -> Int? {
  claim (result is not none) == is_done(self, events)
  claim if result is some(at) { 0 <= at < events.size }
  claim every seen in 0..=events.size {
    is_done(self, events[..seen]) == (result is some(at) and at < seen)
  }

  var steps = 0
  for at, event in events {
    invariant steps == events[..at].count(it => @counts(it)) and steps < @steps_needed()

    if @counts(event) { steps += 1 }
    if steps == @steps_needed() { return at }
  }

  none
}

// One feat precedes another if there's a moment when it's done and the other isn't. So the second
// needn't happen at all, and two that are completed by the same event don't precede each other.
pub fn Clause.holds(self, events: [Event]) -> Bool {
  claim result == match self {
    :happens(feat) => is_done(feat, events)
    :never_happens(feat) => not is_done(feat, events)
    :precedes(first, second) => any seen in 0..=events.size {
      is_done(first, events[..seen]) and not is_done(second, events[..seen])
    }
  }

  match self {
    :happens(feat) => feat.done_at(events) is not none
    :never_happens(feat) => feat.done_at(events) is none
    :precedes(first, second) => {
      first_at = first.done_at(events) else return false
      second_at = second.done_at(events) else return true
      first_at < second_at
    }
  }
}

pub fn all_hold(clauses: [Clause], events: [Event]) -> Bool {
  claim result == every clause in clauses { clause.holds(events) }

  clauses.all(clause => clause.holds(events))
}

pub fn judge(clauses: [Clause], events: [Event]) -> Verdict {
  // The player's shot is held to the same standard as the crocodile's own.
  claim (result == :upheld) == all_hold(clauses, events)

  // He never blames a clause that came true, or one that the player didn't say.
  claim if result is :broken(clause) { clauses.has(clause) and not clause.holds(events) }

  // Of those that failed, he names the one that was said first.
  claim if result is :broken(clause) { clauses.first_where(it => not it.holds(events)) == clause }

  for clause in clauses {
    if not clause.holds(events) { return :broken(clause) }
  }

  :upheld
}
