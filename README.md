# Towels Before Dawn

This is a logic puzzle that you play in a browser. By sunrise every pool lounger has a towel on it, and the attendant wants to know who came first. The guests came in numbered waves, and some towels have a clue, which says how many neighboring towels were already there when they landed. You find each lounger's wave, and then watch the scramble replayed by flashlight.

Four hotels have from 3 to 6 waves, and each has a puzzle for every numbered morning. The loungers stand on the *deck*, and the panel of words and buttons is the *desk*. Your *notes* are the arrows that you draw and the waves that you cross out.

## Running it

It's written in Stet, whose pages are experimental.

    stet run --watch    # serves the page at the address that it prints; needs Node 22.15 or later
    stet prove          # proves the claims
    stet test           # runs the tests, which take some minutes and need Chromium
    stet release        # writes the site to site/dist

## Your first morning

The page opens on the Motel's morning 1, which has three waves. These are its loungers and their clues.

     A B C         1 - -
    D     E       -     2
     F G H I       1 2 0 2

To draw arrows, drag from an earlier lounger to a later one, and on through others.

1. G found 2 towels and has just two neighbors, so F came before it. F found 1, which must then be D's. **Drag D → F → G.** That chain takes up all three waves.
2. D came in wave 1, so its towel is the one that A found, and B came after A. **Drag D → A → B.**
3. H found no towels, and I found both of its neighbors'. **Drag H → E → I.**
4. E found H's towel and one more, which can only be C's. **Drag C → E.**

The desk says "Solved unaided", and the replay starts. **How to play** explains the other controls and lists the keys. If you're stuck, **Hint** explains a step, and **Check** says how many of your notes are wrong.

## The rules

The first two are the puzzle's, and the rest are promises that the page keeps.

1. **Neighbors never share a wave.** Rows are staggered, so a lounger has up to six neighbors.
2. **Each clue counts exactly the neighbors with smaller wave numbers.**
3. **When your arrows demand more waves than exist, the page highlights the chain that's too long.** It shows one chain, up to the first lounger that would need a missing wave. A loop is a chain that never ends. The same chain stays highlighted under a hint, and only the replay hides it.
4. **Four kinds of trouble get a warning, and notes that agree with the answer never do.** One warning shows at a time. A chain that's too long comes first, then a lounger with no wave left, then a dead heat of two neighbors in one wave, and then a clue with too many or too few before it, whose warning has the right number. A hint takes the place of any warning but the chain's highlight.
5. **A note that a hint calls wrong is wrong.** Whether a hint stays up never tells you if a move that it didn't suggest is right.
6. **Check's number is exactly right for the notes that you have now.** Check never shows which notes are wrong, and never changes them or what Undo and Redo would do.
7. **A result owns up to all the help that you had on that morning before your first win, and is never changed or lost.** This can't cover what the browser doesn't keep:
   - If the browser refuses to save, the page says so, plays on, and tries again at each move. What still isn't saved when the tab is closed or reloaded is lost.
   - If two tabs save within a few milliseconds, one's help, result or move may be lost.
   - A tab that's running a version from before the casebook doesn't count its hints.
   - If the saved casebook is damaged, the page starts a new one without saying so, and a win that's still in your notes becomes plain "Solved". The old text is put aside as `casebook.unread`, which nothing reads.
8. **Your notes change, and help is counted, only by a control that you aimed at.** There's one exception. On a desk that's too full for the screen, a warning or a hint that comes or goes can shift a lounger's controls, since its words have the room first. The second half of a double tap is ignored, but a later tap goes to the control that's there by then.

## What's proved

The proofs cover the game's reasoning, for every input. They hold if the code finishes. That nothing panics is only tested, and so is that the searches end, apart from those for a chain. The files that are named here are in site/src.

**Puzzles** (deck, puzzle, solver, morning and night.stet)

- Every puzzle has exactly one answer that keeps rules 1 and 2. The solver's answer is checked against them on every call, and that it passes is tested.
- A puzzle is solved exactly when every lounger is down to its true wave.
- The loungers stand where the hotel's plan has them. A lounger's neighbors are those in the six places round it, each counted once, and being neighbors is mutual.
- In the replay's timetable, a wave doesn't start until the earlier towels are down and their owners have gone. A towel only unrolls while its guest is there, and all are down before sunrise.

**Notes and warnings** (outlook, chains, trouble, remarks and advice.stet)

- A lounger never loses a wave that your arrows and crosses leave room for. Each wave that it keeps can fit them all, unless some lounger has none left. This leaves rules 1 and 2 aside.
- A chain is called too long exactly when your arrows demand more waves than exist, and that comes ahead of any other warning. It's made of your own arrows, has no lounger twice, and is a loop or has one more lounger than there are waves. A hint doesn't change it.
- Notes that agree with the answer never get a warning. With no hint up, you get one whenever your notes contradict each other, make a dead heat, or put too many or too few before a clue. So a full deck that's wrong always gets one.
- A warning names the right loungers and numbers, and a dead heat comes ahead of any clue. A clue's warning counts a neighbor as earlier or later exactly when no way of giving out the waves fits your notes and has the two the other way round. Each neighbor is judged by itself, without the other clues, and without rule 1 for any other pair.
- To show why a neighbor counts, a warning picks a shortest chain of your arrows, or the link between the two if only their waves say so. That it does this for every such neighbor is tested.

**Hints and Check** (reasons, hints, arguments, tracing, advice, notes and mistakes.stet)

- If a note is wrong, the hint is about a wrong note, and it never calls a right one wrong. On a chain that's too long, it picks the backward arrow that was drawn last.
- What a hint suggests or lights as evidence is true. So are the loungers, waves and counts in its explanation, which concludes just what the hint would write. That there's always a next step when your notes are right, and that a hint shows its own explanation, are tested.
- A chain that a hint follows is made of your arrows and the hint's, and does set its lounger's earliest or latest wave. If the hint ends on a chain, it changes that wave. That it finds such a chain, and the longest, is tested.
- A hint marks the notes that it's about, or a wrong cross's lounger, and following it changes no other note. This needs two loungers to have at most one arrow between them, which is tested.
- A hint only outlasts a change that adds notes that it suggests and nothing else, and what's left of it is true. The function that decides this isn't given the answer. That the page asks it at each move, and that a hint does stay while you follow it, are tested.
- Check's count is your backward arrows plus the true waves that you've crossed out, and it's zero exactly when every note is right. The rest of rule 6 is tested.

**Saved notes and the casebook** (logbook, casebook and pages.stet)

- Your notes come back whole and in order from an undamaged save. A damaged one never gives a note that you couldn't have made.
- Saving one puzzle's notes alters no other's. Only notes on a 101st puzzle push any out, and then just one puzzle's. Unfinished notes never go while solved ones could, and making room never takes your place at a hotel. That the right puzzles are marked as solved, that the oldest goes, and that your place is kept at other times, are tested.
- A result tells of exactly the help that was recorded before the first win, and a win from before the casebook is never unaided. Recording help or a win never changes a result or touches another morning. That the page records all of them, and that the browser keeps them, are tested, so rule 7 is only proved in part.
- A morning is begun exactly when it has notes or help and no result. Only begun lists just those, once each and lowest first. Next morning finds the nearest later one at the hotel with no result.
- The casebook's pages are mornings 1–30, 31–60 and so on, or thirty begun ones at a time, and the right page is found for a morning. Go to morning gives no number outside 1 to 1,000,000. How it reads what you typed is tested.

**The order of the page's steps** (app.stet)

- The step that records help comes before the one that starts the replay, and before the one that puts up Check's message. The step that reads other tabs' saves comes before the one that saves your notes. That these steps do their jobs, and that nothing else shows the answer or the message, are tested.

## What's only tested

Apart from that order, the page itself is only tested. That includes which notes it hands to the proved code, what it paints and says, and what it saves and reads back.

- The puzzles stay as they are. One on each deck is written out, and each hotel's first hundred have a fingerprint. Hints lead to the answer from any notes.
- After every event in a page test, the eight `tested claim`s in helping.stet and saves.stet are checked. They say that the hint or message on show is about the present notes, that those notes are saved, that every win has a result, and that the casebook knows of the help on show.
- Plain models are compared with long sessions of random moves, with a clue's warning on every deck, with the logbook's limit, and with help, results and totals.
- Page tests work the controls by mouse, touch and keys. They cover double presses, two tabs, a tab that slept, old saves, 10,000 results, and the desk's buttons on 16 sizes of screen.
- Tests read arrows, outlines, letters, numbers and the replay's guests back from the canvas's pixels. They need the page's font to be Arial or Liberation Sans.

A mouse's slow double click, and the word "wave" on the canvas, have only been checked by hand. The page has only been tried in Chromium, and never on a real phone or with a real screen reader.

## The fine points

### Warnings and hints

A clue's warning has one neighbor before another if a chain of your arrows says so, or if the latest wave that it has left is no later than the other's earliest, since they can't share one.

A hint points out a mistake if there is one, and otherwise explains one step. If that step moves a lounger's earliest or latest wave along a chain of arrivals, it follows the chain. A backward arrow on a chain that's too long gets a yellow badge, and a phone scrolls to show it, with the rest of the chain if there's room. Dragging over an arrow that's already there doesn't make it newer. A hint stays up while you add notes that it suggests, and shows what's left. Any other change to your notes puts it away, right or wrong.

### Check

A wrong pick is one wrong note, and waves that your arrows have narrowed away aren't notes. Check can't be used with no notes, while a hint is up, while the deck is solved, or in the replay.

Its message stands beside any warning, and is announced to a screen reader. It goes as soon as your notes change, in this tab or another, and a drag's arrows count from when they show. It also goes on Escape, a hint, the replay, another puzzle or a reload. It stays when you select a lounger, make a move that changes nothing, or close a dialog, even by Escape.

### Help and results

The desk shows the help that you've taken on a morning, and after your first win it shows the result instead.

- A hint counts each time that it's put up, and following it adds nothing.
- A check counts as a hint each time that it puts its message up, even if nothing is wrong. Asking while the message is up says it again for free.
- The answer is seen once you choose **Show the answer** and accept Watch.
- Warnings are free. Undo, Clear, reloading and dropped notes don't wipe help, and help in one tab counts in the others.

The result is "Solved after seeing the answer" if you saw it, whatever the hints. Otherwise it's "Solved with 1 hint" and so on, or "Solved unaided". A morning with no result is "Begun" or "New".

### The casebook

**Casebook** shows the present hotel's totals and mornings, and opens on the page with the present morning marked. Looking through it changes nothing, and doesn't count as opening a puzzle.

- Choosing a morning opens it with its notes. Choosing the present one just closes the casebook, so Undo still works.
- **Only begun** is off each time that the casebook opens.
- **Go to morning** takes a whole number in digits, with or without commas between the thousands. The pages go on past its limit of 1,000,000, and so do the two arrows beside the morning's name, which move by one.
- The arrow keys, Home and End move among the mornings, and Page Up and Page Down turn the pages. No key that's pressed in the casebook reaches the deck.

### What's saved

The *logbook* keeps your notes on up to 100 puzzles. Writing on one more drops those of the solved puzzle that you opened longest ago, or of the oldest unfinished one if no solved one can go. The puzzle where you left off at each hotel is never dropped. Here a puzzle is only solved while its notes solve it, so one that you've since cleared in part is unfinished, though it keeps its result.

The *casebook* keeps help and results, with a copy that outlasts a browser that's killed. It has no limit but the browser's room, which is over 200,000 results. Only help and a first win save it. With 10,000 results, on a desktop, opening it or saving it takes up to about 30 ms.

Older saves still open, and their unfinished notes start with no help counted. A win from a version with no casebook is plain "Solved", which isn't unaided, unless the casebook has help for that morning, and then it owns up to that. The oldest saves didn't mark their wins, which count as unfinished until they're next opened.

### Keys and presses

- H, C, X and the digits act once, however long they're held. N, P, Undo and Redo repeat.
- With a lounger selected, X waits for your next key, however long that takes, and says so. A wave's digit crosses that wave out, or restores it. A second X keeps waiting, and so does a modifier such as Shift. Any other key ends the wait and does its usual job, even in a dialog or the replay. Changing the selection or the puzzle ends it too.
- On the replay's slider, an arrow key pauses and moves by half a second, as far as either end. Home and End reach the ends.
- Two quick clicks or taps on the deck are two moves. But if the first closes a dialog, or brings the desk up over the deck at that spot or takes it away, a second within half a second and 40 pixels is ignored. So is a mouse's slower one, if the browser calls it a double click.

### Small screens

When the desk is too full, Hint, Check and its message, Undo, Redo and Clear stay in view as the rest scrolls. Those buttons don't move as words come and go. If the message goes while a lounger is selected, its room is kept until the selection changes, except on a screen up to 500 pixels high.

## Other limits

- Clear doesn't ask first, and Undo can't bring the notes back once you've reloaded or visited another puzzle.
- Notes that a 101st puzzle pushes out go without a warning, and Undo doesn't bring them back.
- H in the middle of a drag counts a hint, even if letting go puts it away before it's been shown.
- The desk doesn't scroll to a hint's words. On a phone held sideways, they're out of sight if you've scrolled past them, or if the screen is very low.
- The letter keys don't work on a keyboard with another alphabet, such as Russian, so X and then a digit is a pick there. Ctrl+Z does work.
- If Escape is held after it has closed How to play, it goes on to act on the deck.
- Answers may repeat from one morning to another.

## The code

The files with the proofs have no vars or views, apart from app.stet. These make up the rest of the page.

| Job | Files |
|-|-|
| The puzzle in play, and the moves | game.stet, selection.stet |
| Hints, Check and the answer, and when each goes | helping.stet, replay.stet |
| The two saves, other tabs and old wins | saves.stet |
| Input | pointer.stet, keys.stet, double_presses.stet, dialogs.stet |
| The canvas | board.stet, paint/ |
| The desk | desk.stet, calendar.stet, inspector.stet, report.stet |
| The dialogs | casebook_dialog.stet, how_to_play.stet |
| Helpers for the tests | playing.tests, lettering.tests, samples.tests |

Saved notes name their puzzle by hotel and morning, so a change to how puzzles are made would leave old notes on new puzzles. That includes a change to the hints' reasons, which decide what clues can be hidden. morning.tests is there to catch it.

The page uses Stet's look, icons, dialog, tabs, shortcuts, list_keys and extra/undo. It leaves out toasts, since a warning or Check's message has to stay for as long as it's true, and tooltips and menus, since there's room to show the few buttons. It leaves out extra/zoomable and extra/gestures, since a drag here draws arrows and doesn't pan. The casebook leaves out extra/data_table and its pagination, since it's a grid of buttons with no columns to sort and no last page, and page numbers would be taken for mornings.
