# Reviews

## 2027-01-08, of 9636cb9

I played the built page in Chromium, with a mouse, keys and emulated touch, at 16 screen sizes. No real phone or screen reader was tried. I found two bugs.

### Bug 1: double-clicking a morning in the casebook changes its notes

**Input.** At 1280 by 800, with nothing saved, drag C → D on the Motel's morning 3. Go back to morning 1, open the casebook, and double-click the middle of morning 3.

**Right answer.** Morning 3 opens with C → D. README.md says that choosing a morning "opens that puzzle with its notes", and the player hasn't touched the deck.

**What it did.** Morning 3 opened with the arrow turned round, D → C, and saved that. Undo mends it only if the player notices before a reload or another puzzle. A blank morning gets an arrow that nobody drew. That happened on 3 of the Motel's first 30 mornings and 8 of the Palace's, and on 4 and 7 with a double tap at 390 by 844.

It can also lose another puzzle's notes for good. With unfinished notes on the Motel's mornings 101 to 199 and then on 1, I double-clicked the blank morning 3. Morning 101's notes were dropped with no warning, and Undo didn't bring them back.

### Bug 2: on a phone held sideways, Hint, Check and Check's message are off the screen

**Input.** On a touch screen 844 by 390, open the Motel's morning 1 and drag A → B. Look for Check, and then press C.

**Right answer.** The buttons and "Nothing wrong so far." can be seen. README.md says "When the desk is too full for the screen, Hint, Check and the message stay in view as the rest scrolls", and the ticket wants Check easy to reach on a phone.

**What it did.** Hint and Check began 453 pixels down a screen of 390, and so did the message. The desk showed "Help so far: 1 hint" with no answer in view. Scrolling the desk by hand reaches them. It's the same at 932 by 430. At 667 by 375, and upright, they're in view.

### For the owner to decide

1. **Should one hint check every later move for free?** Press Hint on the Motel's blank morning 1, and don't follow it. It stays up through each right arrow anywhere on the deck (D → A, A → B, C → E and so on), and goes at the first wrong one (B → C), which gives no warning. So a player can have a whole game checked, and learn which note is wrong, for "Solved with 1 hint". Check charges a hint each time, and tells less. Rule 7 says that a result owns up to all the help, and README.md doesn't mention this.
2. **Should the page say when it can't read the casebook?** I cut the end off its saved text by hand, and reloaded. With no notice, "Solved with 1 hint" became "Solved", and another morning's help was gone. The text was put aside as `casebook.unread`, which nothing reads. I found no way for play to damage it.
3. **Should H do nothing in the middle of a drag?** Draw B → C, drag D → A, and press H before letting go. That costs a hint, which is never shown.
4. **Do the limits in README.md still stand?** Each does what it says, and each can hurt:
   - A win is "Solved unaided" after a hint that full storage refused before a reload, or after a hint in a tab from before the casebook.
   - Two tabs that took a hint in the same millisecond counted one between them.
   - Clear can't be undone after a look at another morning, and a 101st puzzle drops notes with no warning.

### Tried, with no bug found

- 12 puzzles from far-off mornings, read off the page, each had one answer by a solver of my own. On 296 random sets of notes, Check's count, the warning of a chain that's too long, and what Hint called wrong all agreed with it.
- 16,000 mornings drawn from 3,001 to 1,000,000 gave no panic or hang. On 1,600 of them, hints led from scribbled notes to the answer, and mended just as many mistakes as Check had counted.
- Full storage with one tab and with two, blocked storage, a browser killed just after a win, and 200,000 results.
- Double clicks on Next morning and Show the answer, keys behind each dialog, Caps Lock, a held Enter, and a drag that's let go off the deck.

## 2027-01-08, a second review, of 4ee77bc

The code is as it was in the review above, so its two bugs still stand. I played the built page in Chromium, with a mouse, keys and emulated touch, and looked at clue warnings, short screens and long play. No real phone or screen reader was tried. I found two more bugs.

### Bug 3: a lounger in wave 1 gets no warning, though its clue says that it found towels

**Input.** On the Motel's blank morning 1, drag A → B → C. Or just select A, and pick wave 1.

**Right answer.** "A found 1 towel, but now none of its neighbors can have come before it." The deck shows A in wave 1, and nobody comes before wave 1. Rule 5 promises a warning when the notes "leave too few that could be" before a clue, and README.md calls that proved.

**What it did.** There was no warning, with "wave 1" painted under A's clue of 1. After the pick, it came only once I'd also crossed out wave 1 on both B and D. I picked wave 1, alone, for each of the 120 loungers with a clue above 0 on every hotel's first three mornings. None got a warning, not even a clue of 5.

- A warning's number can be wrong in the same way. On the blank morning 1, drag G → F → D, which puts G in wave 1. It says "only 1 of its neighbors can have come before it", where none can.
- The last wave is missed too. Pick wave 3 for H, whose clue is 0. Its neighbors can't share that wave, so they all came before it, and there's no warning.

### Bug 4: on a short phone, tapping Undo twice takes a hint

**Input.** On a touch screen 375 by 553, open the Motel's blank morning 1. Select A and pick wave 2. Select B, pick wave 2, and then wave 3. Tap the middle of Undo, and a second later tap the same spot.

**Right answer.** Both of B's picks are undone, and no help is counted. README.md says that a hint counts when Hint or H puts one up, and the player only meant to undo.

**What it did.** The first Undo brought back a warning, and Hint moved to where Undo had been. The second tap took a hint, which nothing can take back, so winning by hand gave "Solved with 1 hint" for good. It's the same at 360 by 560 and 320 by 568. A second tap within 0.4 seconds did nothing at all. At 375 by 600 and taller, Undo stayed under the finger with these notes.

### More on bug 1

It isn't only the casebook. At 1280 by 800, on the Villa's blank morning 1, press Show the answer and double-click Keep trying. G → J is drawn and saved, just after the page has said "Your notes will stay as they are". That happened on 4 of 12 puzzles, and on 1 of 12 with a double tap at 390 by 844.

### For the owner to decide

1. **Should the desk scroll to a hint's words?** At 667 by 375, select A, pick wave 2, scroll the desk down to Undo, and tap Hint. The deck lights up and the hint is counted, but its words are out of sight until the desk is scrolled back. It's the same at 740 by 360 and 844 by 390.
2. **Should the letter keys work on a Russian keyboard?** Ctrl+Z does, but H and X don't. So X and then 2 acts as a pick of wave 2, and doesn't cross it out.

### Tried, with no bug found

- About 24,000 random keys, drags, taps, turns of the screen and reloads, with 103 wins. Nothing panicked, no result changed, and no hint, check or answer showed on a morning with no help counted.
- 144 hints on four sizes of phone. Each time, the arrow or the first lounger that it named was in view.
- 40 hints, each followed at once by a reload, were all counted. Ten wins with a second tab open were unaided in both.
- 500 mornings at each of the three larger hotels opened in under 40 ms each. Memory stayed level over 75 seconds of painting.
- Dark mode, forced colors, tablets, a pinch on the deck, shifted digits and the number pad.
- Double clicks on Back to the puzzle, To the pool and the casebook's close button, and on Next morning when that morning has notes.
