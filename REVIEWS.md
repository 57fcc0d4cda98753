# Reviews

## 2027-01-08, of 9636cb9

I played the built page in Chromium, with a mouse, keys and emulated touch, at 16 screen sizes. No real phone or screen reader was tried. I found two bugs.

### Bug 1: double-clicking a morning in the casebook changes its notes

**Input.** At 1280 by 800, with nothing saved, drag C → D on the Motel's morning 3. Go back to morning 1, open the casebook, and double-click the middle of morning 3.

**Right answer.** Morning 3 opens with C → D. README.md says that choosing a morning "opens that puzzle with its notes", and the player hasn't touched the deck.

**What it did.** Morning 3 opened with the arrow turned round, D → C, and saved that. Undo mends it only if the player notices before a reload or another puzzle. A blank morning gets an arrow that nobody drew. That happened on 3 of the Motel's first 30 mornings and 8 of the Palace's, and on 4 and 7 with a double tap at 390 by 844.

It can also lose another puzzle's notes for good. With unfinished notes on the Motel's mornings 101 to 199 and then on 1, I double-clicked the blank morning 3. Morning 101's notes were dropped with no warning, and Undo didn't bring them back.

### Bug 2: on a phone held sideways, Hint, Check and Check's message are off the screen

**Input.** On a touch screen 844 by 390, open the Motel's morning 1 and drag A → B. Look for Check, and then press C.

**Right answer.** The buttons and "Nothing wrong so far." can be seen. README.md says "When the desk is too full for the screen, Hint, Check and the message stay in view as the rest scrolls", and the ticket wants Check easy to reach on a phone.

**What it did.** Hint and Check began 453 pixels down a screen of 390, and so did the message. The desk showed "Help so far: 1 hint" with no answer in view. Scrolling the desk by hand reaches them. It's the same at 932 by 430. At 667 by 375, and upright, they're in view.

### For the owner to decide

1. **Should one hint check every later move for free?** Press Hint on the Motel's blank morning 1, and don't follow it. It stays up through each right arrow anywhere on the deck (D → A, A → B, C → E and so on), and goes at the first wrong one (B → C), which gives no warning. So a player can have a whole game checked, and learn which note is wrong, for "Solved with 1 hint". Check charges a hint each time, and tells less. Rule 7 says that a result owns up to all the help, and README.md doesn't mention this.
2. **Should the page say when it can't read the casebook?** I cut the end off its saved text by hand, and reloaded. With no notice, "Solved with 1 hint" became "Solved", and another morning's help was gone. The text was put aside as `casebook.unread`, which nothing reads. I found no way for play to damage it.
3. **Should H do nothing in the middle of a drag?** Draw B → C, drag D → A, and press H before letting go. That costs a hint, which is never shown.
4. **Do the limits in README.md still stand?** Each does what it says, and each can hurt:
   - A win is "Solved unaided" after a hint that full storage refused before a reload, or after a hint in a tab from before the casebook.
   - Two tabs that took a hint in the same millisecond counted one between them.
   - Clear can't be undone after a look at another morning, and a 101st puzzle drops notes with no warning.

### Tried, with no bug found

- 12 puzzles from far-off mornings, read off the page, each had one answer by a solver of my own. On 296 random sets of notes, Check's count, the warning of a chain that's too long, and what Hint called wrong all agreed with it.
- 16,000 mornings drawn from 3,001 to 1,000,000 gave no panic or hang. On 1,600 of them, hints led from scribbled notes to the answer, and mended just as many mistakes as Check had counted.
- Full storage with one tab and with two, blocked storage, a browser killed just after a win, and 200,000 results.
- Double clicks on Next morning and Show the answer, keys behind each dialog, Caps Lock, a held Enter, and a drag that's let go off the deck.
