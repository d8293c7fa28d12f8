// An evening with the crocodile. At each table the player builds a claim, may rehearse, shakes on
// it and shoots once. A move that comes out of turn changes nothing.
import json { Json }
import ./belongings { Belonging }
import ./chalk { is_copy, too_near }
import ./clauses { Clause, Verdict, all_hold, judge }
import ./events { Event }
import ./offers { PaidShot, Price, full_price, offer }
import ./physics
import ./samples { layout_for, samples_for }
import ./shot { Shot }

pub const last_evening = 9999
pub const most_rehearsals = 3

pub type Evening = Int where 1 <= it <= last_evening, "Choose a number from 1 to 9999."

pub data Round { clauses: List<Clause>, price: Price, shot: Shot, verdict: Verdict }
Round is Json

pub fn Round.winnings(self) -> Price {
  if @verdict == :upheld { @price } else { 0 }
}

pub type Stage = bargaining | aiming(price: Price) | judged
Stage is Json

pub type Game {
  pub readonly evening: Evening,
  pub readonly table_number: Int = 1,
  pub readonly stage: Stage = :bargaining,
  pub readonly clauses: List<Clause> = [],
  pub readonly rounds: List<Round> = [],
  pub readonly returned: List<Belonging> = [],
  pub readonly teeth: Int = 0,
  // These are this table's, in the order that they were struck.
  pub readonly rehearsals: List<Shot> = [],
}
  // Each table gets exactly one shot.
  claim @rounds.size == if @stage == :judged { @table_number } else { @table_number - 1 }
  claim 1 <= @table_number <= tables_with(@returned)
  claim @clauses.size <= clauses_with(@returned)
  // Every tooth that was won is in the player's hand, or was spent on a belonging.
  claim @teeth >= 0
  claim @teeth + @returned.sum(thing => thing.ransom) == @rounds.sum(round => round.winnings())
  // allow(slow-guard): There are only six belongings.
  claim every thing in @returned { @returned.count(other => other == thing) <= 1 }
  // No table gets a fourth rehearsal, and its real shot is never a copy of one.
  claim @rehearsals.size <= 3
  // allow(slow-guard): There are at most three rehearsals.
  claim if @stage == :judged and @rounds.last() is some(round) {
    every rehearsal in @rehearsals { not is_copy(round.shot, rehearsal) }
  }
  // A table's rehearsals are never given back, and none is added after its handshake or the
  // evening's end. The next table begins with none.
  claim every method {
    if @table_number != old @table_number {
      old @stage == :judged and @table_number == old @table_number + 1 and @rehearsals.is_empty()
    } else if old @stage == :bargaining and not old @is_over() {
      @rehearsals.starts_with(old @rehearsals)
    } else {
      @rehearsals == old @rehearsals
    }
  }
  // No move, even one that's added later, changes the evening or what has been played or bought.
  claim every method {
    @evening == old @evening
      and @rounds.starts_with(old @rounds)
      and @returned.starts_with(old @returned)
  }
  // The only way out of a handshake is the shot, on the terms that were agreed.
  claim every method {
    if old @stage is :aiming(agreed) {
      @clauses == old @clauses
        and @table_number == old @table_number
        and (@stage == old @stage or @round()?.price == agreed)
    }
  }
  // Once the evening is over there's no new deal, table or shot, but a handshake is still honored.
  claim every method {
    if old @is_over() and old @stage is not :aiming(_) {
      @stage == old @stage and @rounds == old @rounds
    }
  }
  // An evening that's begun and not won is under way for as long as any move could change it, so
  // the player is asked before losing it.
  claim every method {
    if has_begun(old self) and not old @is_won() and not old @is_under_way() {
      identical(self, old self)
    }
  }
  // No move makes a deal on a claim that a shot he has already paid for would have made true.
  claim every method {
    if old @stage is not :aiming(_) and @stage is :aiming(_) { not is_old_trick(self) }
  }
  // A new game is honest, and no move makes it otherwise.
  claim every method {
    if is_honest(old self) { is_honest(self) }
  }

pub Game is Json

// Whether the player has rehearsed, shaken or shot.
spec fn has_begun(game: Game) -> Bool {
  game.rehearsals.size > 0 or game.stage is :aiming(_) or game.rounds.size > 0
}

// Every price is the full one on its own table, and every verdict is the judge's on the shot that
// was kept. This isn't one of the type's claims, since loading a save would then replay 4,000
// shots.
spec fn is_honest(game: Game) -> Bool {
  is_present_honest = match game.stage {
    :bargaining => true
    :aiming(price) =>
      price == full_price(game.clauses, samples_for(game.evening, game.table_number))
    :judged => game.rounds.last()?.clauses == game.clauses
  }

  is_present_honest and every table_number in 1..=game.rounds.size {
    is_honest_round(game.rounds[table_number - 1], game.evening, table_number)
  }
}

spec fn is_honest_round(round: Round, evening: Evening, table_number: Int) -> Bool {
  events = physics.play(layout_for(evening, table_number), round.shot).events()
  round.verdict == judge(round.clauses, events)
    and round.price == full_price(round.clauses, samples_for(evening, table_number))
}

// Whether the claim would have been upheld of a shot that won at an earlier table.
spec fn is_old_trick(game: Game) -> Bool {
  any table_number in 1..game.table_number { is_trick_of(game, table_number) }
}

spec fn is_trick_of(game: Game, table_number: Int) -> Bool {
  paid_events(game, table_number) is some(events) and judge(game.clauses, events) == :upheld
}

// What the player's shot did at this table, if he paid for it.
spec fn paid_events(game: Game, table_number: Int) -> List<Event>? {
  round = try game.rounds.get(table_number - 1)
  if round.verdict != :upheld { return none }
  physics.play(layout_for(game.evening, table_number), round.shot).events()
}

fn tables_with(returned: [Belonging]) -> Int {
  if returned.has(:watch) { 10 } else { 8 }
}

fn clauses_with(returned: [Belonging]) -> Int {
  if returned.has(:notebook) { 5 } else { 3 }
}

pub fn Game.new(evening: Evening) -> Game {
  claim result.evening == evening and result.table_number == 1 and result.stage == :bargaining
  claim result.clauses.is_empty() and result.returned.is_empty() and result.teeth == 0
  claim result.rehearsals.is_empty()
  claim is_honest(result)

  Game { evening }
}

pub fn Game.table_count(self) -> Int { tables_with(@returned) }
pub fn Game.clause_limit(self) -> Int { clauses_with(@returned) }
pub fn Game.has(self, thing: Belonging) -> Bool { @returned.has(thing) }
pub fn Game.is_last_table(self) -> Bool { @table_number == @table_count() }
pub fn Game.has_room(self) -> Bool { @stage == :bargaining and @clauses.size < @clause_limit() }
pub fn Game.can_buy(self, thing: Belonging) -> Bool { not @has(thing) and thing.ransom <= @teeth }
pub fn Game.can_buy_anything(self) -> Bool { Belonging.all.any(thing => @can_buy(thing)) }

pub fn Game.is_won(self) -> Bool {
  claim result == every thing: Belonging { @returned.has(thing) }

  Belonging.all.all(thing => @has(thing))
}

pub fn Game.is_over(self) -> Bool {
  // The evening goes on for as long as there's a shot to take and a thing to buy back.
  spec shots = if @returned.has(:watch) { 10 } else { 8 }
  claim (not result) == (@rounds.size < shots and any thing: Belonging { not @returned.has(thing) })

  @is_won() or (@is_last_table() and @stage == :judged)
}

// Whether beginning another evening would lose something that the player has to be asked about.
pub fn Game.is_under_way(self) -> Bool {
  spec can_spend = any thing: Belonging { not @returned.has(thing) and thing.ransom <= @teeth }
  claim result == (has_begun(self) and (not @is_over() or can_spend))

  if @is_over() { return @can_buy_anything() }
  @table_number > 1 or @stage != :bargaining or not @rehearsals.is_empty()
}

pub fn Game.rehearsals_left(self) -> Size {
  claim result == if @stage == :bargaining and not @is_over() { 3 - @rehearsals.size } else { 0 }

  if @stage == :bargaining and not @is_over() { most_rehearsals - @rehearsals.size } else { 0 }
}

// This table's round, once its shot has been taken.
pub fn Game.round(self) -> Round? {
  if @stage == :judged { @rounds.last() } else { none }
}

// The player's teeth without what this table's shot won, which another tab may already have spent.
pub fn Game.teeth_without_winnings(self) -> Int {
  claim 0 <= result <= @teeth
  claim if @round() is some(round) and round.verdict == :upheld {
    if round.price <= @teeth { result + round.price == @teeth } else { result == 0 }
  } else {
    result == @teeth
  }

  max(@teeth - (@round()?.winnings() else 0), 0)
}

// He remembers what these shots did, and not what was said of them.
pub fn Game.paid_shots(self) -> List<PaidShot> {
  claim every shot in result {
    1 <= shot.table_number < @table_number and shot.events == paid_events(self, shot.table_number)
  }

  claim every table_number in 1..@table_number {
    paid_events(self, table_number) is none
      or any shot in result { shot.table_number == table_number }
  }

  var paid = List<PaidShot>()
  for table_number in 1..@table_number {
    round = @rounds[table_number - 1]
    if round.verdict != :upheld { continue }
    events = physics.play(layout_for(@evening, table_number), round.shot).events()
    paid.push(PaidShot { table_number, events })
  }

  paid
}

// The earliest table whose paid shot would have made the claim true.
pub fn Game.seen_at(self) -> Int? {
  claim (result is not none) == is_old_trick(self)
  claim if result is some(earliest) {
    is_trick_of(self, earliest) and every earlier in 1..earliest { not is_trick_of(self, earlier) }
  }

  offers.seen_at(@clauses, @paid_shots())
}

// What he offers for the claim as it stands.
pub fn Game.price(self) -> Price {
  spec samples = samples_for(@evening, @table_number)
  claim result == if is_old_trick(self) { 0 } else { full_price(@clauses, samples) }

  offer(@clauses, samples_for(@evening, @table_number), @paid_shots())
}

pub fn Game.add_clause(edit self, clause: Clause) {
  // While bargaining, he hears a clause unless the slip is full or it's there already.
  spec is_full = old @clauses.size >= if old @returned.has(:notebook) { 5 } else { 3 }
  spec is_heard = old @stage == :bargaining and not is_full and not old @clauses.has(clause)
  claim @clauses == if is_heard { old @clauses + [clause] } else { old @clauses }

  // The evening and the table stay as they were, and so the samples do too.
  claim identical(self, Game { ..old self, clauses: @clauses })
  claim @price() >= old @price()

  if @has_room() and not @clauses.has(clause) { @clauses.push(clause) }

  // The longer claim is priced by the same samples, and can't be true in more of them.
  spec samples = samples_for(@evening, @table_number)
  proof offers.adding_a_clause_never_lowers_the_offer(
    old @clauses,
    @clauses,
    samples,
    @paid_shots(),
  )
}

pub fn Game.remove_clause(edit self, clause: Clause) {
  claim if old @stage == :bargaining {
    identical(self, Game { ..old self, clauses: old @clauses.filter(said => said != clause) })
  } else {
    identical(self, old self)
  }

  if @stage == :bargaining { @clauses.retain(said => said != clause) }
}

// A shot that has been rehearsed at this table isn't spent again.
pub fn Game.rehearse(edit self, shot: Shot) {
  claim if old @rehearsals_left() > 0 and not old @rehearsals.has(shot) {
    identical(self, Game { ..old self, rehearsals: old @rehearsals + [shot] })
  } else {
    identical(self, old self)
  }

  // It costs the player nothing, and earns nothing.
  claim @price() == old @price() and @teeth == old @teeth and @rounds == old @rounds

  if @rehearsals_left() > 0 and not @rehearsals.has(shot) { @rehearsals.push(shot) }
}

pub fn Game.shake(edit self) {
  claim if old @stage == :bargaining and old @price() > 0 and not old @is_won() {
    identical(self, Game { ..old self, stage: :aiming(old @price()) })
  } else {
    identical(self, old self)
  }

  if @stage != :bargaining or @is_over() { return }
  price = @price()
  if price > 0 { @stage = :aiming(price) }
}

pub fn Game.shoot(edit self, shot: Shot) {
  spec events = physics.play(layout_for(old @evening, old @table_number), shot).events()
  spec is_clear = every rehearsal in old @rehearsals { not is_copy(shot, rehearsal) }

  // The round keeps what was said, agreed and shot, since the replay and the account show those.
  claim if old @stage is :aiming(agreed) and is_clear {
    @round() == Round { clauses: @clauses, price: agreed, shot, verdict: judge(@clauses, events) }
      and @rounds[..@rounds.size - 1] == old @rounds
      and @teeth == old @teeth + (if all_hold(@clauses, events) { agreed } else { 0 })
      and identical(self, Game { ..old self, stage: :judged, rounds: @rounds, teeth: @teeth })
  } else {
    identical(self, old self)
  }

  :aiming(price) = @stage else return
  if too_near(shot, @rehearsals) is not none { return }
  replay = physics.play(layout_for(@evening, @table_number), shot)
  round = Round { clauses: @clauses, price, shot, verdict: judge(@clauses, replay.events()) }
  @teeth += round.winnings()
  @rounds.push(round)
  @stage = :judged
}

pub fn Game.next_table(edit self) {
  spec last_table = if old @returned.has(:watch) { 10 } else { 8 }
  claim if old @stage == :judged and old @table_number < last_table and not old @is_won() {
    identical(self, Game {
      ..old self,
      table_number: @table_number,
      stage: :bargaining,
      clauses: [],
      rehearsals: [],
    }) and @table_number == old @table_number + 1
  } else {
    identical(self, old self)
  }

  if @stage != :judged or @is_over() { return }
  @table_number += 1
  @stage = :bargaining
  @clauses.clear()
  @rehearsals.clear()
}

pub fn Game.buy(edit self, thing: Belonging) {
  claim identical(self, Game { ..old self, teeth: @teeth, returned: @returned })
  claim if thing.ransom <= old @teeth and not old @returned.has(thing) {
    @returned == old @returned + [thing] and @teeth == old @teeth - thing.ransom
  } else {
    identical(self, old self)
  }

  if not @can_buy(thing) { return }
  @teeth -= thing.ransom
  @returned.push(thing)
}
