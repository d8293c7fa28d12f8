// The evening that's being played. It's saved at every move, so a reload never gives a second shot.
import json { Json }
import storage
import ../rules/belongings { Belonging }
import ../rules/clauses { Clause }
import ../rules/game { Evening, Game }
import ../rules/offers
import ../rules/samples { layout_for, samples_for }
import ../rules/shot { Shot }

const save_key = "game"
const first_game = Game(1)

live saved = storage.slot(save_key, first_game)

pub live game = @saved.value

// Whether a link's evening was saved over a lost one, and the player has made no move since.
live lost_under_link = storage.slot("lost_under_link", false)

// A new game stands in for a save that couldn't be read, and no move has been made in it. A tab
// that had read the save before it was damaged still has its own game.
pub live is_save_lost = (@saved.is_unreadable and @saved.found is none) or @lost_under_link.value

data DroppedYes { not_begun: Evening, kept: Game }
DroppedYes is Json

// A yes in this tab that began nothing. It's saved so that its notice outlasts a reload.
live dropped_yes =
  storage.slot<DroppedYes?>("dropped_yes", none, area: :session, shows_notice: false)

pub live not_begun = @dropped_yes.value?.not_begun

// A move in another tab ends that notice too.
task forget_once_played_on {
  run while @dropped_yes.value is some(dropped) and dropped.kept != @game

  forget_not_begun()
}

// These two are named so that what follows is worked out once a table, and not at every move.
pub live evening = @game.evening
pub live table_number = @game.table_number

pub live layout = layout_for(@evening, @table_number)
pub live samples = samples_for(@evening, @table_number)
pub live paid_shots = @game.paid_shots()
pub live times_true = offers.times_true(@game.clauses, @samples)
pub live true_samples = offers.true_samples(@game.clauses, @samples)
pub live offer = offers.offer(@game.clauses, @samples, @paid_shots)

// The game works out its table and its price afresh for each move. This proves that the views are
// given the same ones. Nothing calls it: it's a function because a lemma can't read live values.
pub fn shows_the_games_table() -> ProofOnly<Bool> {
  claim result

  own_layout = layout_for(@game.evening, @game.table_number)
  own_samples = samples_for(@game.evening, @game.table_number)
  is_priced_alike =
    @samples == own_samples and @paid_shots == @game.paid_shots() and @offer == @game.price()
  is_counted_alike = @times_true == offers.times_true(@game.clauses, own_samples)
    and @true_samples == offers.true_samples(@game.clauses, own_samples)
  shown_layout = @layout
  proof_only(identical(shown_layout, own_layout) and is_priced_alike and is_counted_alike)
}

// The proof above is about the offer, and this is about the price that was shaken on. It isn't
// compared with the offer, since an old save may hold a handshake that he would now refuse.
tested claim if @game.stage is :aiming(agreed) {
  agreed == offers.full_price(@game.clauses, @samples)
}

// If another tab has changed the game, or the save has been lost, the player chose this move
// without seeing that. So the move is dropped, this tab catches up, and the result is false.
fn make(move: pure fn(edit Game)) -> ignorable Bool {
  shown = copy @game
  was_save_lost = @is_save_lost
  @saved.read_again()
  if @is_save_lost and not was_save_lost { return false }

  is_made = @saved.change(newest => {
    if newest != shown { return false }
    move(edit newest)
    true
  })

  if @saved.is_unreadable { replace_unreadable_save() }
  if @lost_under_link.value { @lost_under_link.set(false) }
  forget_not_begun()
  is_made
}

// The slot does this itself, but not after a move that changes nothing, and then a reload would
// tell of the loss again.
fn replace_unreadable_save() {
  is_kept = Storage.set(:local, "{save_key}.unread", Storage.get(:local, save_key))
  if is_kept { _ = Storage.set(:local, save_key, json.encode(@game)) }
}

pub fn accept_lost_save() {
  make(_ => {})
}

// A link's evening begins before the player can have read of the loss.
pub fn keep_telling_of_loss() { @lost_under_link.set(true) }

pub fn tell_not_begun(number: Evening) {
  @dropped_yes.set(DroppedYes { not_begun: number, kept: @game })
}

pub fn forget_not_begun() {
  if @not_begun is not none { @dropped_yes.set(none) }
}

pub fn add_clause(clause: Clause) { make(it => it.add_clause(clause)) }
pub fn remove_clause(clause: Clause) { make(it => it.remove_clause(clause)) }
pub fn rehearse(shot: Shot) -> Bool { make(it => it.rehearse(shot)) }
pub fn shake() { make(it => it.shake()) }
pub fn shoot(shot: Shot) -> Bool { make(it => it.shoot(shot)) }
pub fn next_table() { make(it => it.next_table()) }
pub fn buy(thing: Belonging) { make(it => it.buy(thing)) }

// Another tab may have played on since the player agreed to lose this game, and then it's kept,
// and the result is false.
pub fn begin(number: Evening, replaced: Game) -> Bool {
  is_unchanged = @game == replaced
  make(it => if it == replaced { it = Game(number) }) and is_unchanged
}
