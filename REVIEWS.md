# Reviews

## 2027-01-09, at 27ef5b2

One bug was found, by playing the built page in Chromium.

### Bug: a link erases, without a word, an evening that can still be played on or won

**Input.** In a new browser, press "Say it" three times, shake, and shoot at 328.6° and 2.5 lengths, which wins 53 teeth. At each of tables 2 to 8, press "Say it" once, shake and shoot without moving the cue. Buy nothing. That leaves 59 teeth at table 8 of 8, and buying the pocket watch now leads on to table 9 of 10. Instead, open `?evening=7` in another tab.

**The right answer.** The page asks first, or at least says what was lost. The player still has two tables to play, and only opened a friend's link. The owner's rule, from the ticket "He won't pay twice for the same trick, and no evening is lost unawares", is: "An unfinished evening with a shot or a handshake in it is never replaced without the player's saying so or being told."

**What it did.** Both tabs went to evening 7 with 0 teeth, with no question and no notice. No copy is kept, and `?evening=1` begins evening 1 again from nothing. The same happened with 501 teeth after the eighth shot, when the 250 that buy everything back would have won the evening. Whoever wins teeth at the last table is in this state until they spend them.

README.md calls such an evening "over", and lets a link replace one that's over, so no claim is broken. It's counted as a bug because the game is still playable and the player never chose to end it.

### For the owner to decide

Each of these was tried. Most are deliberate, or are limits that README.md gives.

- **"Start afresh" doesn't ask about that same evening either.** There the player did press the button.
- **Progress is lost without warning when the browser's storage is full.** Play went on from table 2 to table 3 with no notice, and a reload went back to table 2. With storage blocked, a reload goes back to evening 1.
- **A yes to a link can be dropped in silence.** Leave "Lose evening 1?" open, add a clause in another copy of the page, come back and press "Lose it". Evening 1 stays, nothing says why, and the link is gone from the address.
- **The build works only at the top of a site.** Served from `/game/`, it says "This page did not load fully." The ticket says "wherever that's served", and README.md doesn't give this limit.
- **`?evening=7?utm_source=chat` and `?evening=7.` name no evening,** and the page says so. A chat program could make either. `?evening=7&fbclid=x` works.
- **A forged price loads,** as 100 teeth in place of 53 did. It cheats only the forger.

### Tried, with no bug

- Six random evenings, 50 tables in all, against a separate judge that read the page's list of events. It checked 383 offers with their lit scales and rehearsal marks, and the refusals of seen claims, the chalk, the verdicts, the teeth, his shot, practice and reloads during a shot.
- 28 addresses with odd numbers, escapes, paths and extras. Links with Back and Forward, in two tabs at once, and over a save that was cut short. Odd text in the field for the next evening.
- Double clicks and double taps on the buttons that make moves, at five screen sizes. A held R, aiming by pointer at five sizes, and a drag released off the table.
- The account and its notice of copying, from 320 pixels wide and on a phone held sideways.

The phones were Chromium's emulation. The physics was read, but not checked against a second model.
