// Clauses, events and shots in plain English.
import ./clauses { Clause, CushionCount, Feat }
import ./events { Event }
import ./shot { Shot }

pub fn capitalized(text: Str) -> Text {
  initial = text.first_bytes(1)
  initial.upper_ascii() + text[initial.size..]
}

pub fn teeth_text(count: Int) -> Text { count.with_noun("tooth", "teeth") }

pub fn shot_text(shot: Shot) -> Text {
  "{shot.degrees().to_fixed(1)}°, {shot.lengths().to_fixed(1)} lengths"
}

table cushions_text(count: CushionCount) -> Str {
  1 => "a cushion"
  2 => "two cushions"
  3 => "three cushions"
  4 => "four cushions"
}

// The feat without the name of its ball, such as "hits two cushions".
pub fn deed_text(feat: Feat) -> Text {
  match feat.deed {
    :touches_any => if feat.ball == :white { "touches a ball" } else { "moves" }
    :touches(other) => "touches {other.name}"
    :cushions(count) => "hits {cushions_text(count)}"
    :drops => "is pocketed"
  }
}

fn feat_text(feat: Feat) -> Text { "{feat.ball.name} {deed_text(feat)}" }

fn denial_text(feat: Feat) -> Text {
  name = feat.ball.name
  match feat.deed {
    :touches_any if feat.ball == :white => "white touches no ball"
    :touches_any => "nothing touches {name}"
    :touches(other) => "{name} never touches {other.name}"
    :cushions(1) => "{name} hits no cushion"
    :cushions(count) => "{name} hits fewer than {cushions_text(count)}"
    :drops => "{name} is not pocketed"
  }
}

pub fn clause_text(clause: Clause) -> Text {
  match clause {
    :happens(Feat { ball, deed: :cushions(count) }) if count > 1 =>
      "{ball.name} hits at least {cushions_text(count)}"
    :happens(feat) => feat_text(feat)
    :never_happens(feat) => denial_text(feat)
    :precedes(first, second) => "{feat_text(first)} before {feat_text(second)}"
  }
}

pub fn event_text(event: Event) -> Text {
  match event {
    :collision(striker, struck) => "{striker.name} touches {struck.name}"
    :cushion(ball) => "{ball.name} hits a cushion"
    :pocketing(ball) => "{ball.name} is pocketed"
  }
}
