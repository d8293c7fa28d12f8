# Tell the Crocodile First

A crocodile has six of your things, and sells them back for teeth. You win teeth by telling him truly what your next billiard shot will do.

1. **Build a claim** from clauses, such as "red hits two cushions before blue moves" and "nothing touches green".
2. **Bargain.** He has tried 400 random shots on the same table. Each one that fits your claim lights one of his scales and leaves its trails on the cloth, and the fewer there are, the more he offers. He makes counter-offers too. But he remembers the shots that he has paid for this evening, and offers nothing if one of them would have made your whole claim true.
3. **Rehearse,** up to three times a table, before the handshake. Aim by dragging on the table, or with the arrow keys there (and Shift for a fine turn), and press "Rehearse" or R. Each clause, and the one that you're drafting, shows whether it held in each rehearsal.
4. **Shake on it, and shoot once,** with "Shoot" or S. He chalks each direction that you rehearsed, and the real shot has to be at least 0.2° from all of them, whatever its power. Each clause is marked as the balls roll, and you can wind through the replay.
5. **Practice** after the verdict, as often as you like and in any direction, until you leave the table. It changes nothing, and isn't saved.
6. **Buy everything back** within eight tables. Four of the things help you play, and one of those adds two tables.

A rehearsal is spent and saved as it's struck. It pays nothing, and changes no offer. Repeating its direction and power only replays it, and so does picking it from the list, which also sets the cue to it. Unused ones don't carry over, and there are none once the evening is over. Until the handshake the guide shows one event, even with the spectacles, and the compass shows nothing.

The line under the table says which shot is on show, with its direction and power: the real one, a rehearsal, practice or his.

The game is saved in the browser. If the save can't be read, the page begins evening 1, or a link's evening, and says so, until you dismiss that or make a move.

Evenings are numbered, and the same number gives a friend the same tables. "Start afresh" asks first if the evening is under way, which means that it isn't over and has had a rehearsal, a handshake or a shot. The question opens on "Keep it", so to lose the evening you have to click "Lose it" or move the focus there.

"Copy a link", in the evening's account, copies the page's own address, ending in `?evening=7` while you're playing evening 7. The page says whether the browser copied it, and the account shows the link too. It carries only the number, so a friend who opens it gets your tables and nothing of your game. If its number isn't a whole number from 1 to 9999, the page opens as it would at its plain address, and says that the link names no evening. Anything else after the question mark is ignored.

    stet run --watch    # serves the page, and prints its address
    stet test
    stet prove

Stet's pages are experimental. This one has been tried only in Chromium.

## Limits

- A reload keeps the deal and the rehearsals, but puts the cue back to 0° and its first power.
- A save is checked as it loads, for its teeth, its limits and his chalk. But it isn't replayed, so a careful forgery loads.
- The release before rehearsals drops them from a save that it writes, and their chalk with them.
- A save that has been deleted, as by clearing the site's data, looks like a first visit.
- A browser keeps one evening, so following a link gives up the one before. Going back to that by its own link starts it afresh, with its rehearsals.
- In a browser that won't save, a reload goes back to evening 1, and not to the link's evening.

## The rules that it keeps

These are proved, for calls that return:

- **A claim is judged only by the ordered list of collisions, cushions and pocketings.** It's upheld exactly when every clause holds, by the same standard as his own shots. What "moves", "touches", "hits two cushions", "is pocketed" and "before" ask of that list is stated apart from the code. A shot pays the agreed price if the claim is upheld, and otherwise nothing.
- **Adding a clause never lowers the offer,** and leaves the table and its 400 samples as they were. Each sample's events are those of its own shot on your table. Unless he has seen the claim, the offer follows the formula below, so a rarer claim never pays less, and it's nothing only for a claim that always came true. It's 100 teeth only for one that never did.
- **He never makes a deal on a claim that a paid shot would have made true,** however it's worded. A paid shot is yours, at an earlier table this evening, whose claim was upheld. He has *seen* a claim when all its clauses are true of one such shot, and then he offers nothing. The table that's found for him to name is the earliest.
- **A failed claim names a clause that you said and that was false,** and it's the first such on the slip.
- **No real shot is less than 0.2° from a rehearsal at its table,** around the circle and at any power. After a handshake, any other shot is taken. The rehearsal that's found for the page to name is the earliest that's too near.
- **No table gets a fourth rehearsal, or one after its handshake** or once the evening is over. Until then a new shot spends one and a repeat doesn't. No move gives one back, and each table begins with none spent. That a reload or a second tab has the same game is only tested.
- **A rehearsal changes nothing but the table's list of rehearsals,** so the offer, the verdicts and your teeth stay as they were. Taking a practice shot neither reads nor writes the save. That the other controls of practice make no move is only tested.
- A clause's mark for a rehearsal is what the judge would say of that shot on this table. It's missing only during that rehearsal's first roll. That it doesn't come too early then is only tested.
- He hears a clause unless the slip is full or it's there already.
- The claim and the price can't change between the handshake and the shot, and each table gets one shot. Its round keeps the clauses, the price and the shot that gave its verdict. No move changes the evening's number, an earlier round or a purchase.
- The evening is over exactly when you have everything back, or have shot at eight tables, or ten with the watch. While it's over there's no new deal or table, though a handshake from before the last purchase still gets its shot.
- No control asks for a new evening in place of one that's under way, unless a question has been answered yes. Which question that was, and that only the game it named is replaced, are only tested.
- **A link never begins the player's own evening again,** so opening it gives back no rehearsal or shot there. It begins only the evening that its number names, and the rule above covers it too. That it does begin that evening, with the same game as typing the number gives, is only tested.
- A link is written as the address up to its query or fragment, and then only the evening's number. Each number from 1 to 9999 is read back as itself, and no other whole number names an evening. Finding the page's address and the number in it, and refusing other text, are only tested.
- **Copying a link makes no move,** since it never uses the browser's storage, and every move does. That its button does nothing else is only tested.
- The table, the samples, the paid shots and the offer that the views are given are the game's own, and the events of your real shot's replay are the ones that were judged.
- A clause is settled as soon as anything that it names has been done, and then stays that way.
- A counter-offer quotes the real price, is a raise, is for a new clause, makes a claim that no paid shot fits, and came true in at least one of his shots. He checks the raise and the true shot each time, and otherwise makes none.
- Every tooth that you've won is in your hand or was spent. You can buy whatever you can afford, at its price, and you never owe any teeth or buy a thing twice.
- The page starts no sound while the sound is off. Only state/sound.stet may use the browser's audio, and the function there that makes the sounds can be reached only past a check that the sound is on.

The proofs stop here:

- They take the physics' list of events as given, and suppose that laying out a table and playing a shot return.
- Those about the views' values and the sound rest on Stet's experimental model of a page. None says what a view draws, or which move a button makes.
- Nothing stops a new function in state/sound.stet from using the browser's audio by itself, or one in state/session.stet from overwriting the save.
- That each price and verdict is the true one holds for a game that was begun and played by its moves. A save that's loaded is taken at its word.

These are only tested:

- The physics. On generated tables and shots, nothing jumps or passes through a ball, a cushion or a pocket, each listed event is a real contact, in order, and no shot is cut short. A collision keeps energy and momentum, and a colored ball "moves" just when it leaves its spot.
- The tables. All 99,990 are laid out and checked, 30 are tried for how he aims, and three are pinned with their samples, since saved games rely on them.
- The English for each clause, explanation and remark, and that no two clauses read the same.
- That he usually has a counter-offer, though they can run out once he has paid for many shots. That the page hands the paid shots to his counter-offers and to the quote for a draft clause.
- That his shot replaces yours only when you ask after a failed claim, and that it makes the claim true. That practice comes only after the verdict, that the page names the shot on show, and that the verdict stands only under the real one.
- What the page draws and says, and its controls, including on later evenings and tables, and on phones held either way up, where the table is in view while a shot rolls. A double click makes one move. While the balls roll, the slip tells only of events that have been shown. Every page test also checks that a handshake is at the price on show.
- What the question before "Start afresh" says, that Enter, Escape and a double click keep the evening, and that a yes is dropped if another tab has moved since.
- That the link on show and on the clipboard is to the evening being played, what's said of copying it, and that a reload doesn't follow a link again. The browser that won't copy is a fake one.
- That you're told of a save that can't be read, even when a link opens the page. A tab that had already read it plays on with its own copy.
- Saving, including that an old save still loads and keeps its handshake, even one that he would now refuse, and that a reload or a second tab gives no second shot or fourth rehearsal. If a tab has missed another's moves, a press there brings it up to date and does nothing else. A browser that won't save loses the game at a reload, and starting an evening afresh gives its tables and their rehearsals again.

How the sounds sound is neither proved nor tested.

## Where the brief was silent

- "A before B" needs A to happen. B may come later or never, and if one event completes both, the clause fails.
- "Two cushions" means at least two, and the same cushion may count twice. "Red touches blue" is true whichever ran into the other. There are no fouls.
- A claim has up to three clauses, or five with the notebook. He names the first that failed, and the slip marks them all.
- For a claim that came true n times, he offers 2 × (400 − n) / (n + 8) teeth, rounded up. He'll take one that's impossible, after a warning.
- Three things keep easy claims from paying too well. About three in four of his shots go at a random part of a random ball, and the rest go anywhere. The softest shot rolls a table's length. He won't pay twice for the same trick.
- While a rehearsal rolls for the first time, the cue and "Shake on it" wait for it. Its last moment then stays on show until you move the cue or press "Back to aiming".
- He explains his chalk at each table's first rehearsal. The chalk and the rehearsals' marks go at the real shot.
- After the verdict the cue stays away until you press "Practice". S then takes a practice shot, and the spectacles and the compass work.
- A link to another evening does what "Start afresh" does, so it asks first if yours is under way. A link to the evening that you have already leaves it as it is, even if it's over.
- Once a link has been followed, declined or refused, the address goes back to the plain one. So a reload never follows it again.
- A link's number is written in digits alone. If it has several numbers, the first counts.
- The balls have no spin, and slow in proportion to their speed. So each contact is solved for directly, with no time steps.

## The code

site/src/rules has the rules and their claims, with no vars or views. site/src/state has the saved game, the aim, the playback and the page's address, with the claims that tie them to the rules, and site/src/views draws them. The page tests are in site/src.

It uses Stet's look, icons, dialog, toasts and shortcuts. It leaves out these parts:

- data_table, since the events, the rehearsals and the rounds are short lists whose order is their meaning.
- sortable, since the order of a claim's clauses doesn't change its price or its truth.
- menus and combobox, since a plain select suits nine choices.
- tabs, since picking a rehearsal replays it and moves the cue, and often none is picked.
- tooltips, since each belonging's use is printed under it.
