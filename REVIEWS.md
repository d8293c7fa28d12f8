# Reviews

## 2027-01-09, at 27ef5b2

One bug was found, by playing the built page in Chromium.

### Bug: a link erases, without a word, an evening that can still be played on or won

**Input.** In a new browser, press "Say it" three times, shake, and shoot at 328.6° and 2.5 lengths, which wins 53 teeth. At each of tables 2 to 8, press "Say it" once, shake and shoot without moving the cue. Buy nothing. That leaves 59 teeth at table 8 of 8, and buying the pocket watch now leads on to table 9 of 10. Instead, open `?evening=7` in another tab.

**The right answer.** The page asks first, or at least says what was lost. The player still has two tables to play, and only opened a friend's link. The owner's rule, from the ticket "He won't pay twice for the same trick, and no evening is lost unawares", is: "An unfinished evening with a shot or a handshake in it is never replaced without the player's saying so or being told."

**What it did.** Both tabs went to evening 7 with 0 teeth, with no question and no notice. No copy is kept, and `?evening=1` begins evening 1 again from nothing. The same happened with 501 teeth after the eighth shot, when the 250 that buy everything back would have won the evening. Whoever wins teeth at the last table is in this state until they spend them.

README.md calls such an evening "over", and lets a link replace one that's over, so no claim is broken. It's counted as a bug because the game is still playable and the player never chose to end it.

### For the owner to decide

Each of these was tried. Most are deliberate, or are limits that README.md gives.

- **"Start afresh" doesn't ask about that same evening either.** There the player did press the button.
- **Progress is lost without warning when the browser's storage is full.** Play went on from table 2 to table 3 with no notice, and a reload went back to table 2. With storage blocked, a reload goes back to evening 1.
- **A yes to a link can be dropped in silence.** Leave "Lose evening 1?" open, add a clause in another copy of the page, come back and press "Lose it". Evening 1 stays, nothing says why, and the link is gone from the address.
- **The build works only at the top of a site.** Served from `/game/`, it says "This page did not load fully." The ticket says "wherever that's served", and README.md doesn't give this limit.
- **`?evening=7?utm_source=chat` and `?evening=7.` name no evening,** and the page says so. A chat program could make either. `?evening=7&fbclid=x` works.
- **A forged price loads,** as 100 teeth in place of 53 did. It cheats only the forger.

### Tried, with no bug

- Six random evenings, 50 tables in all, against a separate judge that read the page's list of events. It checked 383 offers with their lit scales and rehearsal marks, and the refusals of seen claims, the chalk, the verdicts, the teeth, his shot, practice and reloads during a shot.
- 28 addresses with odd numbers, escapes, paths and extras. Links with Back and Forward, in two tabs at once, and over a save that was cut short. Odd text in the field for the next evening.
- Double clicks and double taps on the buttons that make moves, at five screen sizes. A held R, aiming by pointer at five sizes, and a drag released off the table.
- The account and its notice of copying, from 320 pixels wide and on a phone held sideways.

The phones were Chromium's emulation. The physics was read, but not checked against a second model.

## 2027-01-09, at 2b86607

No new bug was found. This review looked where the one above didn't. The bug above is still open: `?evening=7` again replaced that evening of 59 teeth without asking.

**A correction to the review above.** Full storage does get a warning. From the first move that couldn't be saved, and on through table 3, the foot of the window said "Your changes couldn't be saved on this device." It said so too when `localStorage` was made to refuse all access.

### For the owner to decide

Each of these was seen. None breaks a rule of SPEC.md or README.md.

- **An evening can still be won without hitting a ball.** The ticket on paying twice complained that "Nobody need ever hit a ball". Its rule is kept, but each extra cushion makes a new trick. On evening 1, say "white touches no ball" and "white is pocketed before white hits a cushion", and shoot at 23.0° and 2.5 lengths. At tables 2 to 4, raise that to two, three and four cushions, add that white hits one, two and three, and shoot at 83.0°, 9.0° and 36.0°. That wins 37, 61, 66 and 89 teeth, which buy everything. A search found those directions.
- **His chalk often doesn't stop a copy.** Of 20,000 random shots at 2.5 lengths, 55% had exactly the same events when turned by the 0.2° that he asks for.
- **"Replay" can play nothing.** At table 1 of evening 1, shoot at 75.0°, pick the only event, "White is pocketed", and press "Replay". The slider jumps to its end, and no ball moves. A second press replays the shot.
- **Going back a release gives rehearsals back,** as README.md warns. After one move in de6d66f, a table that had two left had three. A tab of that release that was already open refused to save, and lost none.
- **In a light high-contrast theme, the chosen one of "happens", "never happens" and "before…" can't be read.** It's dark on dark blue.
- **R does nothing in a Russian keyboard layout,** where that key types "к". The button works.
- **A tablet held upright gets a small table.** It's 346 pixels wide in a window of 834, and 766 in one of 800.

### Tried, with no bug

- The physics, against a separate model that takes small time steps. All 40,000 of his shots on 100 random tables had the same events in the same order. Of all 44 million shots on 300 more tables, each had from 1 to 24 events, with no two at one instant and no collision listed twice running.
- 3,000 random presses, keys and reloads, in pairs of open tabs and mostly without waiting for the balls. The save's history, and both tabs' teeth, slip, chalk and caption, were checked after each.
- 75 saves made by playing three earlier releases. Each loaded with its table and teeth, and no notice.
- Every change of ball in both of the draft's pickers, for each thing that a ball can do. A table played by keyboard alone with Enter held, and R with Caps Lock, Ctrl, Alt and Meta.
- Whether a double press on a button that makes no move, such as "Say goodnight", can land on one that does. It could in two places, and the second press was dropped.
- 24 window sizes from 280 to 2560 pixels wide, with long clauses and three rehearsals. Every control could be reached, and nothing ran off the side.
- Copying a link over plain HTTP, checked by pasting it. The build's content policy, six languages, a processor slowed six times, and a tab that's frozen or left while a shot rolls.

All of the page was tried in Chromium, whose emulation gave the devices, languages, keyboard layouts and themes. Nobody listened to the sounds.
