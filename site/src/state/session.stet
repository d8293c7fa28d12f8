// The evening that's being played. It's saved at every move, so a reload never gives a second shot.
import storage
import ../rules/belongings { Belonging }
import ../rules/clauses { Clause, all_hold }
import ../rules/game { Evening, Game }
import ../rules/offers
import ../rules/samples { layout_for, samples_for }
import ../rules/shot { Shot }

live saved = storage.slot("game", Game(1))

pub live game = @saved.value

// These two are named so that what follows is worked out once a table, and not at every move.
pub live evening = @game.evening
pub live table_number = @game.table_number

pub live layout = layout_for(@evening, @table_number)
pub live samples = samples_for(@evening, @table_number)
pub live times_true = offers.times_true(@game.clauses, @samples)
pub live true_samples = @samples.filter(sample => all_hold(@game.clauses, sample.events))
pub live offer = offers.offer(@game.clauses, @samples)

// The game works out its price afresh at the handshake, and it has to be the one that was shown.
tested claim if @game.stage is :aiming(agreed) { agreed == @offer }

pub fn add_clause(clause: Clause) { @saved.change(it => it.add_clause(clause)) }
pub fn remove_clause(clause: Clause) { @saved.change(it => it.remove_clause(clause)) }
pub fn shake() { @saved.change(it => it.shake()) }
pub fn shoot(shot: Shot) { @saved.change(it => it.shoot(shot)) }
pub fn next_table() { @saved.change(it => it.next_table()) }
pub fn buy(thing: Belonging) { @saved.change(it => it.buy(thing)) }
pub fn begin(number: Evening) { @saved.set(Game(number)) }
