# Towels Before Dawn

A logic puzzle on a canvas. By sunrise every pool lounger has a towel on it, and the attendant wants to know who came first. The guests came in numbered waves, and some towels show how many neighboring towels were already there when they landed. Find each lounger's wave, and then watch the scramble replayed by flashlight.

It's written in Stet, whose pages are experimental. It has only been tried in Chromium.

    stet run --watch    # serves the page, and needs Node 22.15 or later
    stet prove          # proves the claims
    stet test           # runs the tests, some of them in Chromium
    stet release        # writes the site to site/dist

## Playing

- **Drag** from an earlier lounger to a later one, and on through others, to draw arrows. Or click between two loungers to draw an arrow, turn it round or remove it. Arrows narrow the waves along their chains.
- **Select** a lounger to cross out waves or to pick one.
- **Hint** points out a mistake if there is one. While a chain is too long, that's a backward arrow on the highlighted chain or loop, and the one drawn last if there are several. It gets a yellow badge, and a phone scrolls to show it, with the rest of the chain if there's room. Dragging over an arrow that's already there doesn't make it newer. With no mistake, it explains one step. If that step moves a lounger's earliest or latest wave along a chain of arrivals, it follows the chain. It stays up while you add notes that it suggests and nothing else, and then shows what's left. Any other change to your notes puts it away, right or wrong.
- **Check** says how many of your notes are wrong, but not which. It counts as a hint.
- **Clear** doesn't ask first, since Undo brings the notes back, until you reload or visit another puzzle.
- The replay starts when you win, or from **Show the answer**.
- **Next morning** goes to the nearest later morning at the hotel that has no result. The two arrows beside the morning's name move by one.

Four hotels have from 3 to 6 waves, and a puzzle for each numbered morning. Answers may repeat from one morning to another.

### The desk's buttons

When the desk is too full for the screen, however a phone is held, Hint, Check and its message stay in view as the rest scrolls, and so do Undo, Redo and Clear. None of those buttons moves when a warning, a hint or the message comes or goes. If the message goes while a lounger is selected, its room is kept until the selection changes, so that the lounger's controls don't drop. A screen up to 500 pixels high has no room for that.

### Double clicks and taps

Two quick clicks or taps on the deck are two moves. But if one closes a dialog, then **a press in the next half second, within 40 pixels of it, is ignored.** The same goes for a tap that brings the desk up over the deck at that spot, or takes it away. With a mouse, a slower second click is ignored too, if the browser calls it a double click.

### Check

**Check**, or C, compares your notes with the answer. The desk says "Nothing wrong so far.", "1 of your notes is wrong.", "2 of your notes are wrong." and so on, and a screen reader hears it too. Any warning stays up beside it.

- Each arrow that points backward is one wrong note, and so is each lounger's true wave that you've crossed out. So a wrong pick is one wrong note. Waves that your arrows have narrowed away aren't notes.
- The message goes as soon as your notes change, in this tab or another. The arrows of a drag count from when they show, before you let go. It also goes on Escape, a hint, the replay, another puzzle or a reload.
- It stays when you select a lounger, make a move that changes nothing, or close a dialog, even by Escape.
- Check can't be used with no notes, while a hint is up, while the deck is solved, or in the replay.

### Help and results

Each morning remembers the help that you take before your first win, and the desk shows it. A hint counts once each time that Hint or H puts one up, and following it adds nothing. A check counts as one hint each time that it puts its message up, even if nothing is wrong. Pressing Check while the message is still up says it again, and adds nothing. The answer is seen once you accept Watch. Warnings are free. Undo, Clear, reloading and dropped notes don't wipe help, and help in one tab counts in the others.

Your first win settles the result for good, and the desk shows it whenever that morning is open:

- "Solved after seeing the answer", if you saw it, whatever the hints;
- else "Solved with 1 hint", "Solved with 2 hints" and so on;
- else "Solved unaided".

A morning with no result is "Begun" if it has notes or help, and otherwise "New".

A win from before the casebook is plain "Solved", which isn't unaided, and lasts like any result. One that was saved without its mark becomes that when it's next opened. Unfinished notes from then start with no help counted. A win in a tab that's still running such a version is plain "Solved" too, unless the casebook already has help for that morning, and then it owns up to that.

### The casebook

**Casebook**, beside the morning's name, opens it for the present hotel. It has that hotel's totals, and thirty mornings to a page, starting on the page with the present morning, which is marked.

- **Only begun** shows just the begun mornings, lowest first. It's off each time that the casebook opens.
- **Go to morning** takes a whole number from 1 to 1,000,000, in digits, with or without commas between the thousands. The pages and the arrows go on past that.
- Choosing a morning closes the casebook and opens that puzzle with its notes. Choosing the present one just closes it, so Undo still works.
- Looking through it changes no notes, and doesn't count as opening a puzzle.
- The arrow keys, Home and End move among a page's mornings, and Page Up and Page Down turn the pages. No key that's pressed in the casebook reaches the deck.

The casebook is saved apart from the notes, with a copy that outlasts a browser that's killed. The browser has room for over 200,000 results. With 10,000, on a desktop, it opens in about 30 ms, and a hint or a win takes 15 to 30 ms. A check saves it as a hint does. Other moves don't save it.

If the browser refuses to save, the page says so and plays on, and tries again at each move. Help or a result that still isn't saved when the tab is closed or reloaded is lost, and rules 7 and 8 can't cover that. Nor can they cover two tabs that save within a few milliseconds, or hints from a tab that's running a version with no casebook.

### Saved notes

The browser keeps your notes on up to 100 puzzles, solved or not. Writing on one more drops, without a warning, the notes of the solved puzzle that you opened longest ago. Only when no solved puzzle can go does an unfinished one go, again the one that you opened longest ago. The puzzle where you left off at each hotel is never dropped. The limit is on notes alone, and not on help or results.

For this limit, a puzzle is solved while its notes leave every lounger with just its true wave, so one that you solved and then cleared in part is unfinished, though it keeps its result. Notes from a version that didn't record wins come back whole, and count as unfinished until their puzzle is next opened.

### Keys

**How to play** lists the keys.

- H, C, X and the digits act once for each press, however long they're held. N, P, Undo and Redo repeat.
- X waits for your next key, however long that takes, and says so by the Cross out buttons. A wave's digit crosses that wave out, or restores it. Any other key ends the wait and does its usual job, even in a dialog or the replay, except that a second X keeps waiting, and so does a modifier by itself, such as Shift. Changing the selection or the puzzle ends the wait too. With no lounger selected, X does nothing.
- On the replay's slider, each arrow key moves the replay by half a second, stops at either end, and pauses it. Home and End reach the two ends.

### Other limits

- If the saved casebook is damaged, the page starts a new one without saying so. Its help and results are lost, though a win that's still in your notes becomes plain "Solved". The old text is put aside as `casebook.unread`, which nothing reads.
- H in the middle of a drag counts a hint, even if letting go puts it away before it's been shown.
- The desk doesn't scroll to a hint's words. On a phone held sideways, they're out of sight if you've scrolled past them, or if the screen is very low.
- H, X and the other letters don't work on a keyboard with another alphabet, such as Russian, so X and then a digit is a pick there. Ctrl+Z does work.
- When the desk is too full for the screen, a warning or a hint that comes or goes can shift a lounger's controls, since its words have the room first. The second half of a double tap is then ignored, but a later tap goes to the control that's there by then. Rule 13 doesn't cover that.

## The rules

1. Adjacent loungers never share a wave. Rows are staggered, so a lounger has up to six neighbors.
2. Each clue counts exactly the neighbors with smaller wave numbers.
3. When arrows demand more waves than exist, the page highlights the chain that's too long. It shows one chain at a time, up to the first lounger that would need a missing wave. A loop is a chain that never ends. The same chain stays highlighted while a hint is shown. The one time that it isn't shown is the replay, which has the answer without your notes.
4. A note that a hint calls wrong is wrong.
5. With no hint up, there's a warning with the right number when your notes put too many neighbors before a clue, or leave too few that could be. One neighbor is earlier than another whenever a chain of your arrows says so, or the latest wave that it has left is no later than the other's earliest, since they can't share one. For each neighbor that's counted, the warning lights your arrows on one shortest chain between it and the clue's lounger, or marks the link between them if there's no chain. One warning shows at a time. A chain that's too long comes first, then a lounger with no wave left, then two neighbors in one wave, and then a clue.
6. Notes that agree with the answer never get a warning.
7. A result never flatters you: it owns up to all the help that the page gave you on that morning before your first win.
8. Once a morning has a result, it's never changed or lost, however much more you play.
9. The number that Check has on show is exactly right for the notes that you have now.
10. Check never shows which notes are wrong.
11. Check never changes your notes, or what Undo and Redo would do.
12. Whether a hint stays up never tells you if a move that it didn't suggest is right.
13. Your notes change, and help is counted, only by a control that you aimed at.

## What's proved

The proofs cover the game's reasoning. These gaps apply to all of them:

- **The page is only tested,** apart from the order of a few steps, below. That includes which notes it hands to the proved code, what it paints, the sentences that it writes, and what it saves and reads back.
- **A proof holds if the code finishes.** That nothing panics is only tested. So is that the searches end, apart from the searches for a chain.

The files named here are in site/src.

### Puzzles

| Proved | Where it stops | Files |
|-|-|-|
| Every puzzle has exactly one answer that keeps rules 1 and 2. | The solver's answer is checked against the rules on every call, and a puzzle is only set if it passes. That it does pass is tested. | morning.stet, solver.stet, puzzle.stet |
| The loungers stand where the hotel's plan has them. A lounger's neighbors are those in the six places round it, each counted once, and being neighbors is mutual. | | deck.stet |
| A puzzle is solved exactly when every lounger is down to its true wave. | | morning.stet, outlook.stet |
| In the replay's timetable, a wave doesn't start until the earlier towels are down and their owners have gone. A towel only unrolls while its guest is there, and all are down before sunrise. | | night.stet |

### Notes and warnings

| Proved | Where it stops | Files |
|-|-|-|
| A lounger never loses a wave that your notes leave room for. Each wave that it keeps can fit all your notes, unless some lounger has none left. | This goes by your arrows and crosses alone, and not by rules 1 and 2. | outlook.stet |
| A chain is called too long exactly when your arrows demand more waves than exist. That comes ahead of any other warning. | | chains.stet, trouble.stet |
| The chain that's chosen for the highlight is made of your own arrows, with no lounger on it twice. It's a loop, or it has one more lounger than there are waves. A hint doesn't change it. | | advice.stet |
| Notes that agree with the answer never get a warning. | | trouble.stet |
| With no hint up, you get a warning whenever your notes contradict each other, put two neighbors in one wave, or put too many or too few before a clue. So a full deck that's wrong always gets one. | Too many and too few are counted as in the next row. | trouble.stet, advice.stet |
| A warning names the right loungers and numbers. A clue's warning counts a neighbor as earlier or later just as rule 5 says, and that's exactly when no way of giving out the waves fits your notes and has the two the other way round. Two neighbors in one wave come ahead of any clue. | Each neighbor is judged by itself, without the other clues, and without rule 1 for any other pair. | trouble.stet, remarks.stet |
| To show why a neighbor counts, a clue's warning picks a shortest chain of your arrows, or the link between the two if only their waves say so. | That it does this for every neighbor that counts is tested. | chains.stet, remarks.stet |

### Hints and Check

| Proved | Where it stops | Files |
|-|-|-|
| If a note is wrong, the hint is about a wrong note, and it never calls a right one wrong. Whatever it suggests, or lights as evidence, is true. | That there's always a hint when your notes are right is tested. | reasons.stet, hints.stet, advice.stet |
| A hint only outlasts a change that adds notes that it suggests and nothing else, and what's left of it is true. The code that decides this isn't given the answer. | That it does stay while you follow it, and that the page asks this code at each move, are tested. | hints.stet |
| While a chain is too long, the hint picks the backward arrow on it that was drawn last. | | hints.stet, notes.stet |
| A hint marks the notes that it's about, or a wrong cross's lounger. Following it changes no other note. | This needs two loungers to have at most one arrow between them, which is tested. | hints.stet, advice.stet |
| The loungers, waves and counts in a hint's explanation are true, and it concludes just what the hint would write. | That the hint shows its own explanation is tested. | arguments.stet, hints.stet |
| A chain that a hint follows is made of your arrows and the hint's, and really does set its lounger's earliest or latest wave. If the hint ends on a chain, the hint changes that wave. | That it finds such a chain, and the longest, is tested. | tracing.stet, arguments.stet |
| Check's count is your backward arrows plus the true waves that you've crossed out. It's zero exactly when every note is right. | That the message shows this count for your present notes (rule 9) is tested, and so are rules 10 and 11. | mistakes.stet |

### Saved notes and the casebook

| Proved | Where it stops | Files |
|-|-|-|
| Your notes come back whole and in order from an undamaged save. A damaged one never gives a note that you couldn't have made. | | logbook.stet |
| Saving one puzzle's notes alters no other's. Only notes on a 101st puzzle push any out, and then just one puzzle's. Unfinished notes never go while solved ones could, and making room never takes your place at a hotel. | That the right puzzles are marked as solved, that the oldest goes, and that your place is kept at other times, are tested. | logbook.stet |
| A result tells of exactly the help that was recorded before the first win: the answer if it was seen, and otherwise the number of hints. A win from before the casebook is never unaided. | That the page records each hint, check, answer and win is tested, so rule 7 is only proved in part. | casebook.stet |
| Recording help or a win never changes or removes a result, and touches no other morning. | That results last in the browser's storage is tested, so rule 8 is only proved in part. | casebook.stet |
| A morning is begun exactly when it has notes or help and no result. Only begun lists just those, once each and lowest first. Next morning finds the nearest later one at the hotel with no result. | The totals are tested. | casebook.stet |
| The casebook's pages are mornings 1–30, 31–60 and so on, or thirty begun ones at a time, and the right page is found for a morning. Go to morning gives no number outside 1 to 1,000,000. | Which text it accepts, and that it gives the number that you typed, are tested. | pages.stet |

### The order of the page's steps

app.stet proves that the page takes some steps in the right order:

- The step that records help comes before the one that starts the replay, and before the one that puts up Check's message.
- The step that reads other tabs' saves comes before the one that saves your notes.

Only the order is proved. It's tested that these steps do their jobs, for the present morning, and that nothing else shows the answer or the message. If two tabs save within a few milliseconds, one's move may still be lost.

## What's only tested

- The puzzles stay as they are. One on each deck is written out, and each hotel's first hundred have a fingerprint.
- Each deck yields puzzles, and hints lead to the answer from any notes.
- After every event in a page test, the hint on show was made for the present notes, and those notes are saved, along with whether they solve the puzzle. Check's message is about the notes on show, and is only up while Check can be used. Every saved win has a result, and until there's a result, a hint, a check or an answer is only on show if the casebook has help of that kind. These are the eight `tested claim`s in game.stet.
- Two long sessions of drags, picks, hints and Undo are compared with a plain model after every move, and so is what Check then says.
- Through a whole game of random moves, a hint stays up just while it's being followed.
- Check adds nothing to the page but its message and the count of help, and leaves the notes, Undo and Redo alone. Page tests also cover when its message goes, its key, two tabs and a screen 320 wide. The message is in a status region, but no real screen reader has been tried.
- Help, results and totals are compared with a plain model. Page tests cover old saves, dropped notes, two tabs, the casebook's controls and keys, and 10,000 results.
- On every deck, a clue's warning is compared with a plain model, for its count and for the arrows that it lights.
- The words of hints and warnings, and the guests' routes.
- The controls: dragging, touch, keys and holding them, X's wait, the replay's slider, Undo, saving, two tabs at once, a tab that slept through another's save, and a phone's layout.
- That the second half of a double click or tap does nothing to what the first half put in its place, all over each dialog and on each lounger of a phone. A mouse's slower double click has only been tried by hand.
- On 16 sizes of screen, Hint, Check and its message are in view, and the buttons from Hint to Clear keep their places. No real phone has been tried.
- What the page shows, including the highlight of rule 3, the badge on a hint's arrow and the replay's guests. Tests read arrows, outlines and waves back from the canvas's pixels, along with the loungers' letters and the numbers on clues, chips, towels and a chain's labels. They know the shapes of Arial or Liberation Sans, so they need the page's font to be one of those. The word "wave" itself has only been checked by eye.

## The code

The files in the tables above have no vars or views. game.stet has the state, pointer.stet, presses.stet and keys.stet have the input, board.stet and paint/ draw the canvas, desk.stet has the panel beside it, and reader.stet shows the casebook. Saved notes name their puzzle by hotel and morning, so a change to how puzzles are made would leave old notes on new puzzles. That includes a change to the hints' reasons, which decide what clues can be hidden. morning.tests is there to catch it.

It uses Stet's look, icons, dialog, tabs, shortcuts, list_keys and extra/undo. It leaves out toasts, since a warning or Check's message has to stay for as long as it's true, and tooltips and menus, since there's room to show the few buttons. It leaves out extra/zoomable and extra/gestures too, since a drag here draws arrows and doesn't pan. The casebook leaves out extra/data_table, since it's a grid of buttons with no columns to sort, and that package's pagination, since the mornings have no last page and page numbers would be taken for mornings.
