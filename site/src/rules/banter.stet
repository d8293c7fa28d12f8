// What the crocodile says.
import ./game { Game, Round }
import ./samples { sample_count }
import ./wording { clause_text, teeth_text }

const welcome =
  "I have your things, and my prices are in teeth. Tell me truly what your next shot will do. "
    + "The rarer it was in my own {sample_count}, the more teeth I’ll pay."

const greetings: List<Text> = [
  "A fresh table. I’ve had my {sample_count} goes at it. What will yours do?",
  "My mother always said that honesty is delicious. Go on.",
  "Take your time. I once lay still for a month.",
  "A philosopher tried this with me once. Stringy. Well, what happens next?",
  "The night is getting on, and I haven’t had supper. Your claim?",
]

const chalk_rule = "I watch rehearsals, and I won’t pay for a copy. "
  + "Your real shot must be at least 0.2° from each chalk line."

const laments: List<Text> = ["These tears are real.", "They’ll grow back.", "I was using those."]

pub fn remark(game: Game, times_true: Size) -> Text {
  if game.round() is some(round) { return ruling(round, game.table_number) }
  if game.stage is :aiming(_) {
    wiped = if game.rehearsals.is_empty() { "off the cloth" } else { "away, but the chalk stays" }
    return "Done. I’ve wiped my trails {wiped}. You have one shot, so make it an honest one."
  }

  if game.is_over() { return farewell(game) }
  if not game.clauses.is_empty() {
    opinion = if game.seen_at() is some(earlier) { refusal(earlier) } else { appraisal(times_true) }
    return if game.rehearsals.size == 1 { "{opinion} {chalk_rule}" } else { opinion }
  }

  if not game.rehearsals.is_empty() { return chalk_rule }
  if game.table_number == 1 { return welcome }
  if game.is_last_table() {
    return "The last table. If you’ve been saving a bold claim, now is its moment."
  }

  greetings[(game.table_number - 2) % greetings.size]
}

fn refusal(table_number: Int) -> Text {
  "I’ve seen that one. You did it at table {table_number}, and I don’t pay twice. "
    + "Another clause might set it apart."
}

fn appraisal(count: Size) -> Text {
  if count == sample_count {
    return "That happened every time. I don’t pay for the weather."
  }

  match count {
    0 => "Not once in {sample_count} shots. It may not even be possible. Oh, do shake on it."
    1 => "I managed that just once, and I was showing off."
    2..=12 => "Only {count} times in {sample_count}. Now you’re making my mouth water."
    13..=60 => "I saw that {count} times. Bold enough to be interesting."
    else => "I did that {count} times, with these little arms. Count my gold scales."
  }
}

fn ruling(round: Round, table_number: Int) -> Text {
  match round.verdict {
    :upheld => "Every word was true. Take your {teeth_text(round.winnings())}. "
      + laments[table_number % laments.size]
    :broken(clause) =>
      "Ha! You told me “{clause_text(clause)}”, and that was not so. I’ll keep my teeth."
  }
}

pub fn farewell(game: Game) -> Text {
  if game.is_won() {
    return "An honest person, of all the luck. I shall be on soup for a month."
  }

  if game.can_buy_anything() {
    return "You still have teeth to spend. I mention it only because I was well brought up."
  }

  if game.has(:house_key) {
    return "Run along home. I’ll think of you whenever I use the rest."
  }

  "No house key? Then you must stay for breakfast. I insist."
}
