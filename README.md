# Towels Before Dawn

A logic puzzle on a canvas. By sunrise every pool lounger has a towel on it, and the attendant wants to know who came first. The guests came in numbered waves, and some towels show how many neighboring towels were already there when they landed. Find each lounger's wave, and then watch the scramble replayed by flashlight.

It's written in Stet, whose pages are experimental. It has only been tried in Chromium.

    stet run --watch    # serves the page, and needs Node 22.15 or later
    stet prove          # proves the claims
    stet test           # runs the tests, some of them in Chromium
    stet release        # writes the site to site/dist

## Playing

- **Drag** from an earlier lounger to a later one, and on through others, to draw arrows. Or click between two loungers to draw an arrow, turn it round or remove it. Arrows narrow the waves along their chains.
- **Select** a lounger to cross out waves or to pick one.
- **Hint** points out a mistake if there is one. While a chain is too long, that's a backward arrow on the highlighted chain or loop, and the one drawn last if there are several. It gets a yellow badge, and a phone scrolls to show it, with the rest of the chain if there's room. Dragging over an arrow that's already there doesn't make it newer. With no mistake, it explains one step, and follows it along a chain of arrivals.
- The replay starts when you win, or from **Show the answer**.

Four hotels have from 3 to 6 waves, and a puzzle for each numbered morning. The Motel is small, so its answers come round again. The browser keeps your notes on up to 100 puzzles. **How to play** lists the keys.

## The rules

1. Adjacent loungers never share a wave. Rows are staggered, so a lounger has up to six neighbors.
2. Each clue counts exactly the neighbors with smaller wave numbers.
3. When arrows demand more waves than exist, the page highlights the chain that's too long. It shows one chain at a time, up to the first lounger that would need a missing wave. A loop is a chain that never ends. The same chain stays highlighted while a hint is shown. The one time that it isn't shown is the replay, which has the answer without your notes.
4. A note that a hint calls wrong is wrong.

## What's proved

These hold for every call that returns. That the searches end, and that nothing panics, is only tested.

| | In site/src |
|-|-|
| Every puzzle has exactly one answer that keeps rules 1 and 2. A puzzle is only set once the proved solver has solved it. | morning.stet, solver.stet |
| A lounger's neighbors are just the adjacent loungers, each counted once. Which positions are adjacent is only tested. | deck.stet |
| A chain is reported as too long exactly when no choice of waves could satisfy your arrows. It's made of your own arrows, has more loungers than there are waves, and comes ahead of any other broken rule. | chains.stet, trouble.stet |
| Whenever your arrows demand more waves than exist, a chain or loop of them that's too long is chosen for the highlight, and it's the same with any hint or none. Painting it is only tested. | advice.stet |
| While a chain is too long, a hint picks a backward arrow on that chain or loop, and the last of them in your notes. That notes are kept in the order they were drawn is only tested. | hints.stet |
| Notes that agree with the answer are never reported as breaking a rule. | trouble.stet |
| A lounger never loses a wave that your notes leave room for. | outlook.stet |
| The arrows and crosses that a hint suggests are true of the answer, and a note that it calls wrong is wrong. | reasons.stet, hints.stet |
| A puzzle counts as solved exactly when every lounger is down to its wave in the answer. | morning.stet |
| In the replay's timetable, each wave has laid its towels before a later one sets out. | night.stet |

## What's only tested

- Each deck yields puzzles, and hints lead to the answer from any notes.
- Narrowing removes every wave that the notes rule out, which is compared with trying them all on four loungers.
- Broken clues, shared waves and loungers with no wave left are noticed.
- "Do it for me" removes the arrow that a hint names, and nothing else.
- The words of hints and warnings, the chains that hints trace, picking a loop out of a chain, and the guests' routes.
- The controls: dragging, touch, keys, Undo, saving, two tabs at once and a phone's layout.
- What the page shows, including the highlight of rule 3 and the badge on a hint's arrow. Tests read arrows, outlines, clues and waves back from the canvas's pixels. They tell a wave by its color, so the lettering of waves and loungers has only been checked by eye.

## The code

The files above have no vars or views. game.stet has the state, pointer.stet and keys.stet have the input, board.stet and paint/ draw the canvas, and desk.stet has the panel beside it. Saved notes name their puzzle by hotel and morning, so a change to how puzzles are made would leave old notes on new puzzles.

It uses Stet's look, icons, dialog, tabs, shortcuts and extra/undo. It leaves out toasts, since a warning has to stay for as long as it's true, and tooltips and menus, since there's room to show the few buttons. It leaves out extra/zoomable and extra/gestures too, since a drag here draws arrows and doesn't pan.
