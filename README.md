# Tell the Crocodile First

A crocodile has six of your things, and sells them back for teeth. You win teeth by telling him truly what your next billiard shot will do.

1. **Build a claim** from clauses, such as "red hits two cushions before blue moves" and "nothing touches green".
2. **Bargain.** He has tried 400 random shots on the same table. Each one that fits your claim lights one of his scales and leaves its trails on the cloth, and the fewer there are, the more he offers. He makes counter-offers too. But he remembers the shots that he has paid for this evening, and offers nothing if one of them would have made your whole claim true.
3. **Rehearse,** up to three times a table, before the handshake. Aim by dragging on the table, or with the arrow keys there (and Shift for a fine turn), and press "Rehearse" or R. Each clause, and the one that you're drafting, shows whether it held in each rehearsal.
4. **Shake on it, and shoot once,** with "Shoot" or S. He chalks each direction that you rehearsed, and the real shot has to be at least 0.2° from all of them, whatever its power. Each clause is marked as the balls roll, and you can wind through the replay.
5. **Practice** after the verdict, as often as you like and in any direction, until you leave the table. It changes nothing, and isn't saved.
6. **Buy everything back** within eight tables. Four of the things help you play, and one of those adds two tables.

A rehearsal is spent and saved as it's struck. It pays nothing, and changes no offer. Repeating its direction and power only replays it, and so does picking it from the list, which also sets the cue to it. Unused ones don't carry over, and there are none once the evening is over. Until the handshake the guide shows one event, even with the spectacles, and the compass shows nothing.

The line under the table says which shot is on show, with its direction and power: the real one, a rehearsal, practice or his. "Replay" plays it on from the moment on show, or from its stroke if no ball has anywhere left to roll.

The game is saved in the browser. If the save can't be read, the page begins evening 1, or a link's evening, and says so, until you dismiss that or make a move.

Evenings are numbered, and the same number gives a friend the same tables. "Start afresh" asks first if the evening is under way, which means that it has had a rehearsal, a handshake or a shot, and either isn't over or has teeth enough for something that he still has. Once everything is back, or the tables have run out and nothing is affordable, it begins at once. The question opens on "Keep it", so to lose the evening you have to click "Lose it" or move the focus there. If another tab has changed the evening since the question, a yes keeps it. The tab that asked then says so, and names the evening that wasn't begun, until you dismiss that or make a move in any tab.

"Copy a link", in the evening's account, copies the page's own address, ending in `?evening=7` while you're playing evening 7. The page says whether the browser copied it, and the account shows the link too. It carries only the number, so a friend who opens it gets your tables and nothing of your game. If its number isn't a whole number from 1 to 9999, the page opens as it would at its plain address, and says that the link names no evening. Anything else after the question mark is ignored.

    stet run --watch    # serves the page, and prints its address
    stet test
    stet prove
    stet build          # writes the site, which works at the top of a site or in any folder

Stet's pages are experimental. This one has been tried only in Chromium.

## Limits

- A reload keeps the deal and the rehearsals, but puts the cue back to 0° and its first power.
- A save is checked as it loads, for its teeth, its limits and his chalk. But it isn't replayed, so a careful forgery loads.
- The release before rehearsals drops them from a save that it writes, and their chalk with them.
- A save that has been deleted, as by clearing the site's data, looks like a first visit.
- A browser keeps one evening, so following a link gives up the one before. Going back to that by its own link starts it afresh, with its rehearsals.
- The page looks for its files beside its address. So a folder's address needs its closing slash, which most hosts add.
- In a browser that won't save, a reload goes back to evening 1, and not to the link's evening.

## The rules that it keeps

These are proved, within the limits that follow the list.

Claims and offers:

- **A claim is judged only by the ordered list of collisions, cushions and pocketings.** It's upheld exactly when every clause holds, by the same standard as his own shots. The judge is checked against a separate definition of "moves", "touches", "hits two cushions", "is pocketed" and "before".
- **A failed claim names a clause that you said and that was false,** and it's the first such on the slip.
- **Adding a clause never lowers the offer,** and leaves the table and his 400 shots as they were. Those shots are played on your table.
- **He never makes a deal on a claim that he has seen,** however it's worded, and he offers nothing for it. He has *seen* a claim if all its clauses are true of one shot that he paid you for earlier this evening. The table that he names is the earliest such.
- Any other claim is priced by the formula below, so a rarer one never pays less. It's worth nothing only if it came true in all of his shots, and 100 teeth only if it came true in none.
- You can add a clause while bargaining, unless the slip is full or it's there already.
- A counter-offer adds a new clause, quotes the real price, and is never for a claim that he has seen. It's also a raise, for a claim that came true in at least one of his shots. He checks those last two each time, and otherwise makes none.

Rehearsals and shots:

- **No table gets a fourth rehearsal, or one after its handshake** or once the evening is over. Each table begins with three. A new shot spends one, a repeat doesn't, and no move gives one back.
- **A rehearsal changes nothing but the table's list of rehearsals,** so the offer, the verdicts and your teeth stay as they were.
- A clause's mark for a rehearsal is what the judge would say of that shot. It can be missing only while that rehearsal rolls for the first time.
- **No real shot is less than 0.2° from a rehearsal at its table,** around the circle and at any power. After a handshake, any other shot is allowed. A refusal names the earliest rehearsal that's too near.
- The claim and the price can't change between the handshake and the shot, and each table gets one shot. It pays the agreed price if the claim is upheld, and otherwise nothing.
- The replay of your real shot has the events that were judged. A clause is settled as soon as anything that it names has happened, and the rest of the shot can't change that.

The evening:

- The account keeps each table's clauses, price, shot and verdict. No move changes those, the evening's number or a purchase.
- Every tooth that you've won is in your hand or was spent. You can buy whatever you can afford, at its price, and you never owe any teeth or buy a thing twice.
- The evening is over exactly when you have everything back, or have shot at eight tables, or ten with the watch. There's then no new deal or table, though a handshake that you've already made still gets its shot. You can still spend your teeth, and buying the watch after the eighth shot reopens the evening.
- "Start afresh" or a link needs a yes before it replaces an evening that's under way. **An evening that you've begun and haven't won is under way for as long as any move could change it,** even a purchase after the last table. It's proved that some question was answered yes. That it was the right question, about the game that's replaced, is only tested.
- Only a yes raises the notice that an evening was kept. That it's raised just when the yes began nothing is only tested.
- A link never begins your own evening again, and begins only the one that it names. It's proved that a link asks for no other evening. That the page then begins the one that was asked for, as if you had typed its number, is only tested.
- A copied link is the page's plain address and the evening's number, and nothing else. Each number from 1 to 9999 names its own evening, and no other whole number names any. Finding the address and the number in it, and refusing other text, are only tested.
- **Taking a practice shot or copying a link never touches the save.**
- The page starts no sound while the sound is off.

The proofs stop here:

- **They cover the game's moves, and not the page's controls.** That each button or key makes the right move and no other is only tested. So is all that the page draws and says, though the table, his shots and the offer that it works from are proved to be the game's own.
- **They don't cover saving.** That a reload or a second tab has the same game, and so gives no second shot or fourth rehearsal, is only tested. A save that's loaded is trusted for its prices and verdicts, and new code in state/session.stet could overwrite it.
- They take the physics' list of events as given, and say nothing of code that crashes or never finishes.
- The proofs about the page, such as those of links, the replay and the sound, rest on Stet's experimental model of a page.
- Only state/sound.stet may use the browser's audio, but a new function there could do so without checking that the sound is on.

These are only tested:

- The physics. On generated tables and shots, nothing jumps or passes through a ball, a cushion or a pocket, each listed event is a real contact, in order, and no shot is cut short. A collision keeps energy and momentum, and a colored ball "moves" just when it leaves its spot.
- The tables. All 99,990 are laid out and checked, 30 are tried for how he aims, and three are pinned with their samples, since saved games rely on them.
- The English for each clause, explanation and remark, and that no two clauses read the same.
- That he usually has a counter-offer, though they can run out once he has paid for many shots. That the page hands the paid shots to his counter-offers and to the quote for a draft clause.
- That his shot replaces yours only when you ask after a failed claim, and that it makes the claim true. That practice comes only after the verdict, that the page names the shot on show, and that the verdict stands only under the real one.
- What the page draws and says, and its controls, including on later evenings and tables, and on phones held either way up, where the table is in view while a shot rolls. In an upright window up to 1024 pixels across, the table is in view then too, and takes at least three quarters of the width. A double click makes one move. While the balls roll, the slip and a rehearsal's marks tell only of events that have been shown. Every page test also checks that a handshake is at the price on show.
- That one press of "Replay" sets a ball rolling, from any moment of any kind of shot. Every page test also checks that a shot which is playing has a ball to roll.
- What the question before "Start afresh" says, that Enter, Escape and a double click keep the evening, and that a yes is dropped if another tab has moved since. That you're then told why, until you dismiss that or make a move, even after a reload.
- That the link on show and on the clipboard is to the evening being played, what's said of copying it, and that a reload doesn't follow a link again. The browser that won't copy is a fake one.
- That one build loads with its icon, follows a link and copies one, both at the top of a site and in folders. test/folders.mjs serves it to Chromium, as part of `stet test --scripts`.
- That you're told of a save that can't be read, even when a link opens the page. A tab that had already read it plays on with its own copy.
- Saving, including that an old save still loads and keeps its handshake, even one that he would now refuse, and that a reload or a second tab gives no second shot or fourth rehearsal. If a tab has missed another's moves, a press there brings it up to date and does nothing else. A browser that won't save loses the game at a reload, and starting an evening afresh gives its tables and their rehearsals again.

How the sounds sound is neither proved nor tested.

## Where the brief was silent

- "A before B" needs A to happen. B may come later or never, and if one event completes both, the clause fails.
- "Two cushions" means at least two, and the same cushion may count twice. "Red touches blue" is true whichever ran into the other. There are no fouls.
- A claim has up to three clauses, or five with the notebook. He names the first that failed, and the slip marks them all.
- For a claim that came true n times, he offers 2 × (400 − n) / (n + 8) teeth, rounded up. He'll take one that's impossible, after a warning.
- Three things keep easy claims from paying too well. About three in four of his shots go at a random part of a random ball, and the rest go anywhere. The softest shot rolls a table's length. He won't pay twice for the same trick.
- While a rehearsal rolls for the first time, the cue and "Shake on it" wait for it. Its last moment then stays on show until you move the cue or press "Back to aiming".
- He explains his chalk at each table's first rehearsal. The chalk and the rehearsals' marks go at the real shot.
- After the verdict the cue stays away until you press "Practice". S then takes a practice shot, and the spectacles and the compass work.
- A link to another evening does what "Start afresh" does, so it asks first if yours is under way. A link to the evening that you have already leaves it as it is, even if it's over.
- Once a link has been followed, declined or refused, the address goes back to the plain one. So a reload never follows it again.
- A link's number is written in digits alone. If it has several numbers, the first counts.
- The balls have no spin, and slow in proportion to their speed. So each contact is solved for directly, with no time steps.

## The code

site/src/rules has the rules and their claims, with no vars or views. site/src/state has the saved game, the aim, the playback and the page's address, with the claims that tie them to the rules, and site/src/views draws them. The page tests are in site/src.

It uses Stet's look, icons, dialog, toasts and shortcuts. It leaves out these parts:

- data_table, since the events, the rehearsals and the rounds are short lists whose order is their meaning.
- sortable, since the order of a claim's clauses doesn't change its price or its truth.
- menus and combobox, since a plain select suits nine choices.
- tabs, since picking a rehearsal replays it and moves the cue, and often none is picked.
- tooltips, since each belonging's use is printed under it.
