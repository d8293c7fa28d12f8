// The evening that's being played. It's saved at every move, so a reload never gives a second shot.
import ../rules/belongings { Belonging }
import ../rules/clauses { Clause }
import ../rules/game { Evening, Game }
import ../rules/offers
import ../rules/samples { layout_for, samples_for }
import ../rules/shot { Shot }
import ./notices
import ./save

pub live game = save.game

// These two are named so that what follows is worked out once a table, and not at every move.
pub live evening = @game.evening
pub live table_number = @game.table_number

pub live layout = layout_for(@evening, @table_number)
pub live samples = samples_for(@evening, @table_number)
pub live paid_shots = @game.paid_shots()
pub live times_true = offers.times_true(@game.clauses, @samples)
pub live true_samples = offers.true_samples(@game.clauses, @samples)
pub live offer = offers.offer(@game.clauses, @samples, @paid_shots)

// The game works out its table and its price afresh for each move. This proves that the views are
// given the same ones. Nothing calls it: it's a function because a lemma can't read live values.
pub fn shows_the_games_table() -> ProofOnly<Bool> {
  claim result

  own_layout = layout_for(@game.evening, @game.table_number)
  own_samples = samples_for(@game.evening, @game.table_number)
  is_priced_alike =
    @samples == own_samples and @paid_shots == @game.paid_shots() and @offer == @game.price()
  is_counted_alike = @times_true == offers.times_true(@game.clauses, own_samples)
    and @true_samples == offers.true_samples(@game.clauses, own_samples)
  shown_layout = @layout
  proof_only(identical(shown_layout, own_layout) and is_priced_alike and is_counted_alike)
}

// The proof above is about the offer, and this is about the price that was shaken on. It isn't
// compared with the offer, since an old save may hold a handshake that he would now refuse.
tested claim if @game.stage is :aiming(agreed) {
  agreed == offers.full_price(@game.clauses, @samples)
}

// If another tab has changed the game, or the save has been lost, the player chose this move
// without seeing that. So the move is dropped, this tab catches up, and the result is false.
fn make(move: pure fn(edit Game)) -> ignorable Bool {
  shown = copy @game
  was_save_lost = notices.is_save_lost
  save.catch_up()
  if notices.is_save_lost and not was_save_lost { return false }

  is_made = save.change(shown, move)
  notices.end_all()
  is_made
}

// A move that changes nothing. It saves the game that stood in for a lost one.
pub fn play_on() {
  make(_ => {})
}

pub fn add_clause(clause: Clause) { make(it => it.add_clause(clause)) }
pub fn remove_clause(clause: Clause) { make(it => it.remove_clause(clause)) }
pub fn rehearse(shot: Shot) -> Bool { make(it => it.rehearse(shot)) }
pub fn shake() { make(it => it.shake()) }
pub fn shoot(shot: Shot) -> Bool { make(it => it.shoot(shot)) }
pub fn next_table() { make(it => it.next_table()) }
pub fn buy(thing: Belonging) { make(it => it.buy(thing)) }

// Another tab may have played on since the player agreed to lose `replaced`, and then the game is
// kept, and the result is false. This checks for the moves that this tab has heard of, and `make`
// for those that it hasn't.
pub fn replace_evening(number: Evening, replaced: Game) -> Bool {
  is_unchanged = @game == replaced
  make(it => if is_unchanged { it = Game(number) }) and is_unchanged
}
