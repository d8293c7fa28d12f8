# Tell the Crocodile First

This is a billiards game about foretelling your own shot. A crocodile has six of your things, and sells them back for teeth. You win teeth by telling him truly what your next shot will do, and the less likely your claim is, the more he pays.

## Running it

Run this in the project's folder, and open the address that it prints. It needs node 22.15 or later.

    stet run --watch

A new browser begins at the first table of evening 1, which you can win like this:

1. On the slip, choose the red ball, "touches blue" and "happens", and press "Add". That claim fits 32 of his 400 shots, and he offers 19 teeth.
2. Turn the cue to 38.0° by dragging on the table, or with the buttons under it. Leave the power at 2.5 lengths, and press "Rehearse". Red touches blue, so your clause gets a tick.
3. Press "Shake on it". He won't pay for a copy of a rehearsal, so press "+0.1°" twice to reach 38.2°.
4. Press "Shoot", and the 19 teeth are yours.

While the table has the focus, the arrow keys aim, Shift makes a turn fine, R rehearses and S shoots.

`stet build` writes the site, which works at the top of a site or in any folder. `stet prove` proves the claims, and `stet test` runs the tests, some of them in Chromium.

`stet test --scripts` also runs test/folders.mjs, and gives it the built site's folder in `SITE`. That script needs `node` on the PATH, and Chromium, either on the PATH as `chromium` or named by `CHROME_PATH`. It turns Chromium's sandbox off only for root or if `STET_NO_BROWSER_SANDBOX` is 1, and then prints a warning.

## The rules

### Claims

- A claim has up to three different clauses, or five with the notebook. You can change it until the handshake.
- It's judged only by the shot's ordered list of collisions, cushions and pocketings, and is upheld if every clause holds. Otherwise he names the first clause on the slip that failed, and the slip marks them all.
- "A before B" needs A to happen. B may come later or never, and if one event completes both, the clause fails.
- "Two cushions" means at least two, and the same cushion may count twice. "Red touches blue" is true whichever ran into the other. There are no fouls.

### Offers

- He has tried 400 random shots on your table. About three in four go at a random part of a random ball, and the rest go anywhere. Each one that fits your claim lights one of his scales, and leaves its trails on the cloth.
- For a claim that fits n of them, he offers 2 × (400 − n) / (n + 8) teeth, rounded up. He'll take one that's impossible, after a warning.
- He has *seen* a claim if all its clauses are true of one shot that he paid you for this evening. However it's worded, he offers nothing for it, makes no deal, and names the earliest such table.
- His counter-offer adds one clause, which raises the price of a claim that still fits at least one of his shots. Counter-offers can run out once he has paid for many shots.

### Rehearsals

- You have three at each table, before the handshake. Unused ones don't carry over, and there are none once the evening is over.
- A rehearsal is spent as it's struck. It pays nothing, and changes no offer. Each clause, and the one that you're drafting, shows whether it held in each rehearsal.
- Repeating its direction and power only replays it. So does picking it from the list, which also sets the cue to it.
- While it rolls for the first time, the cue and "Shake on it" wait. Its last moment stays on show until you move the cue or press "Back to aiming".
- He chalks each direction that you rehearse, and explains that at each table's first rehearsal. The real shot has to be at least 0.2° from all of them, whatever its power, and a refusal names the earliest that's too near. The chalk and the rehearsals' marks go at the real shot.

### Shots

- The handshake fixes the claim and its price, and you get one real shot. It pays that price if the claim is upheld, and otherwise nothing.
- The balls have no spin, and slow in proportion to their speed. The softest shot rolls a table's length.
- As the balls roll, a clause is marked once anything that it names has happened, and nothing is given away early. After a failed claim, you can ask to watch one of his shots that made it true.
- After the verdict the cue stays away until you press "Practice". You can then shoot in any direction, with S too, as often as you like until you leave the table. Practice changes nothing, and isn't saved.
- The line under the table says which shot is on show, with its direction and power: the real one, a rehearsal, practice or his. You can wind through it. "Replay" plays it on from the moment on show, or from its stroke if no ball has anywhere left to roll.

### The evening

- Evenings are numbered from 1 to 9999, and the same number gives the same tables. The evening's account keeps each table's claim, price, shot and verdict.
- You can buy back whatever you can afford, and four of the things help you play. The spectacles and the compass work only after the handshake, and in practice. Until then the guide shows one event, and the compass shows nothing.
- The evening is over when you have everything back, or have shot at eight tables, or ten with the watch. There's then no new deal or table, though a handshake that you've already made still gets its shot. You can still spend your teeth, and buying the watch after the eighth shot reopens the evening.

### Links and "Start afresh"

- "Start afresh", in the account, begins the evening whose number you type. A link that ends in `?evening=7` does the same for evening 7. But a link to the evening that you have already leaves it as it is, even if it's over.
- Both ask first if your evening is *under way*. That means that it has had a rehearsal, a handshake or a shot, and either isn't over or has teeth enough for something that he still has. Otherwise they begin at once.
- The question opens on "Keep it", so to lose the evening you have to click "Lose it" or move the focus there.
- If another tab has changed the evening since the question, a yes is dropped, and the evening is kept. The tab that asked says so, and names the evening that wasn't begun, until you dismiss that or make a move in any tab. A reload doesn't end that notice.
- "Copy a link", in the account, copies the page's own address with your evening's number, and nothing else of your game. The page says whether the browser copied it, and the account shows the link too.
- A link's number is written in digits alone. If there are several, the first counts, and anything else after the question mark is ignored. If the number is no evening's, the page opens as it would at its plain address, and says so.
- Once a link has been followed, declined or refused, the address goes back to the plain one, so a reload never follows it again.

### Saving

- Every move is saved in the browser, so a reload or a second tab has the same game. If a tab has missed another's moves, a press there brings it up to date and does nothing else.
- An earlier release's save still loads and keeps its handshake, even one that he would now refuse.
- If the save can't be read, the page begins evening 1, or a link's evening. It says so until you dismiss that or make a move, even after a reload or another link. A tab that had already read the save plays on with its own copy.

## What is proved

- **Claims are judged as the rules say,** for his shots and yours, and a failed one names its first false clause. The judge is checked against a separate definition of each kind of clause.
- **Adding a clause never lowers the offer,** or changes the table or his shots. He hears any clause that the rules allow.
- **He makes no deal on a claim that he has seen,** and names the right table. Any other is priced by the formula, so a rarer one never pays less.
- A counter-offer adds a new clause at the real price, and is never for a claim that he has seen. The rest of its rule is checked each time he makes one.
- **No table gets a fourth rehearsal, or a late one.** Only a new shot spends one, no move gives one back, and it changes nothing else. Its marks are the judge's, and are missing only during its first roll.
- **After the handshake, a shot is refused just when it's too near his chalk,** and the refusal names the right rehearsal.
- **Each table gets one shot, paid on the agreed terms.** Its replay has the events that were judged, and a clause that's settled stays so.
- No move changes a past round, a purchase or the evening's number. Every tooth that you've won is in your hand or was spent. You can buy what you can afford, at its price, and never twice or on credit. The evening ends just when the rules say.
- **An evening that's under way is replaced only after a yes to some question.** One that's begun and not won is under way while any move could change it. Only a yes raises the notice of a dropped one.
- A link asks only for the evening that it names, and never your own. A copied one is the plain address and the number. Each number from 1 to 9999 names its own evening, and no other whole number names any.
- Practice and copying a link never touch the save, and no sound starts while the sound is off.
- The page works from the game's own table, shots and offer.

## What is only tested

The proofs take the physics' list of events as given, trust a loaded save's prices and verdicts, and say nothing of code that crashes or never finishes. Those about the page rest on Stet's experimental model of one. New code in state/save.stet or state/session.stet could overwrite the save, and in state/sound.stet could ignore the sound switch.

How the sounds sound isn't checked at all. The other rules are only tested, and so are these things:

- In generated shots, nothing jumps or passes through anything, each event is a real contact, in order, and no shot is cut short. A collision keeps energy and momentum, and a colored ball "moves" just when it leaves its spot.
- All 99,990 tables are laid out and checked, 30 are tried for how he aims, and three are pinned with his shots, since saves rely on them.
- The English is right, and no two clauses read the same.
- He usually has a counter-offer. Those and the draft's quote take account of the shots that he has paid for.
- The page draws and says the right things, and each control makes the right move, once even at a double click. The verdict stands only under the real shot.
- Every page test checks that a shot which is playing has a ball to roll, and that a handshake is at the claim's full price. That's the formula's price, whether or not he has seen the claim.
- The table is in view while a shot rolls on a phone, held either way, and in an upright window up to 1024 pixels across. In such a window it takes at least three quarters of the width.
- The question is about the game that's replaced, and Enter, Escape or a double click keeps that. The notice of a dropped yes comes just when a yes began nothing.
- The page finds a link's number, begins that evening, and copies the right link, in a folder too. The browser that won't copy is a fake one.
- Neither a reload nor a second tab gives a second shot or a fourth rehearsal.

## Limits

- Stet's pages are experimental, and this one has been tried only in Chromium.
- A reload keeps the deal and the rehearsals, but puts the cue back to 0° and its first power.
- A save is checked as it loads, for its teeth, its limits and his chalk. But it isn't replayed, so a careful forgery loads.
- The release before rehearsals drops them from a save that it writes, and their chalk with them.
- A save that has been deleted, as by clearing the site's data, looks like a first visit.
- A browser keeps one evening. Going back to an earlier one, by its link or its number, starts it afresh with all its rehearsals.
- In a browser that won't save, a reload loses the game and goes back to evening 1, even after a link.
- The page looks for its files beside its address, so a folder's address needs its closing slash, which most hosts add.
- R does nothing in a Russian keyboard layout, where that key types "к". The "Rehearse" button works.
- In a light high-contrast theme, the label of the chosen timing ("happens", "never happens" or "before…") is dark on dark blue, and can't be read.

## The code

- site/src/rules has the rules and their claims, with no vars or views. Its physics solves for each contact directly, with no time steps.
- site/src/state has what the page knows, with the claims that tie it to the rules. Every move goes through its session.stet.
- site/src/views draws the page. Its beginning.stet has what a link and "Start afresh" do, and site/style.css explains the layouts.
- The page tests are in site/src, by subject, and share helpers.tests and rules/played.tests.

The page uses Stet's look, icons, dialog, toasts and shortcuts. It leaves out data_table, since its lists are short and their order is their meaning, and sortable, since a claim's order doesn't change its price or truth. A plain select suits nine choices better than menus or combobox. It has no tabs, since picking a rehearsal replays it and often none is picked, and no tooltips, since each belonging's use is printed under it.
