@import "stet/look";

@palette { color: #0d7f8f; gray: warm }

:root {
  --radius: 10px;
  --font-sans: ui-rounded, "Trebuchet MS", Arial, sans-serif;
  --font-heading: Georgia, "Times New Roman", serif;
  --ink: #23304a;
  --paper: #fffaf2;
}

@media (prefers-reduced-motion: no-preference) {
  :root { scroll-behavior: smooth }
}

.page {
  display: grid;
  grid-template: auto minmax(0, 1fr) / minmax(0, 1fr);
  height: 100dvh;
  color: var(--ink);
  background: var(--paper);
}

/* ---- The masthead ---- */

.masthead {
  display: flex;
  align-items: center;
  gap: 0.5rem 1rem;
  padding: 0.65rem 1.25rem;
  color: #fff;
  background: linear-gradient(100deg, #171c45, #43307a 45%, #a83f68 80%, #c9552f);
}

.masthead h1 {
  margin: 0 auto 0 0;
  font-size: 1.7rem;
  font-style: italic;
  white-space: nowrap;
}

.masthead [role="tablist"] { gap: 0.25rem; margin: 0; border: 0; box-shadow: none }

.masthead [role="tab"] {
  display: block;
  margin: 0;
  padding: 0.3rem 1rem;
  font-weight: 700;
  line-height: 1.2;
  color: #fff;
  border: 0;
  border-radius: 10px;
  box-shadow: none;
}

.masthead [role="tab"] small { display: block; font-weight: 400; color: inherit }
.masthead [role="tab"]:hover { background: rgb(255 255 255 / 0.16) }
.masthead [role="tab"][aria-selected="true"] { color: var(--ink); background: var(--paper) }
.masthead .how-to-play { color: #fff; white-space: nowrap }
.masthead .how-to-play:hover { background: rgb(255 255 255 / 0.16) }

@media (max-width: 760px) {
  .masthead { flex-wrap: wrap; padding: 0.4rem 0.75rem; gap: 0.2rem }
  .masthead h1 { font-size: 1.35rem }
  .masthead [role="tablist"] { order: 1; width: 100% }
  .masthead [role="tab"] { flex: 1; padding-inline: 0 }
}

/* ---- The deck and the desk ----

   Every screen gets the first rules, and then the blocks that are named here, in this order.

                          up to 760px wide      wider
     over 500px high      tall, small, narrow   tall
     up to 500px high     small, narrow         small, wide and low
*/

:root {
  /* The height of Check's message, with its margin. */
  --check-message-height: 2.6rem;

  /* The most of the desk that the pinned buttons and the message can hide, with a little to spare. */
  --pinned-room: 10rem;
}

.poolside {
  display: grid;
  height: 100%;
  margin: 0;
  padding: 0;
  grid-template: minmax(0, 1fr) / minmax(0, 1fr) 22rem;
}

.board { position: relative; width: 100%; height: 100% }
.board canvas { position: absolute; inset: 0; width: 100%; height: 100%; user-select: none }
.board canvas.pointing { cursor: pointer }

.desk {
  --desk-gap: 1rem;
  display: flex;
  flex-direction: column;
  gap: var(--desk-gap);
  padding: var(--desk-gap) 1.25rem;
  overflow-y: auto;
  border-left: 1px solid #ead6bd;
}

.desk h2 { margin: 0; font-family: var(--font-heading); font-size: 1.3rem }
.desk p { margin: 0 }
.desk progress { width: 100% }
.calendar { display: flex; align-items: center }
.desk .calendar h2 { margin-right: auto; font-size: 1.15rem; line-height: 1.15 }
.calendar button { flex: none }

.calendar .open-casebook {
  flex-direction: column;
  gap: 0;
  height: auto;
  padding: 0.2rem 0.35rem;
  font-size: 0.72rem;
  line-height: 1.2;
  color: #0a6673;
  outline-offset: -2px;
}

.open-casebook svg { width: 1.15rem; height: 1.15rem }
.desk .standing {
  display: flex;
  flex: none;
  align-items: center;
  gap: 0.35rem;
  height: 1.25rem;
  margin-top: calc(-1 * var(--desk-gap));
  font-size: 0.88rem;
  color: #7a4b00;
}

.desk .standing.solved { font-weight: 700; color: #0a6673 }
.tally { margin-top: calc(0.25rem - var(--desk-gap)) }
.buttons { display: flex; gap: 0.4rem }
.buttons > * { flex: 1; white-space: nowrap }

/* A sticky element can't leave its parent's box, and on a short screen this one's would be too low. */
.counter { display: contents }
.attendant { margin-bottom: auto }

/* These buttons are at the foot of the screen however full the desk is, and the rest scrolls. */
.pinned {
  position: sticky;
  bottom: calc(-1 * var(--desk-gap));
  margin-block: calc(-1 * var(--desk-gap));
  padding-bottom: var(--desk-gap);
  background: var(--paper);
}

.pinned .buttons { margin-top: 0.4rem }
.inspector button { scroll-margin-bottom: var(--pinned-room) }

/* The columns stay put as the words change, so Check never moves under a finger that's on Hint. */
.helping { display: grid; grid-template-columns: 8fr 5fr 10fr }
.helping > * { gap: 0.3rem; padding: 0 0.2rem; line-height: 1; white-space: normal }

.checked { display: flow-root }

.desk .checked p {
  margin-top: 0.4rem;
  padding: 0.35rem 0.7rem;
  font-weight: 700;
  line-height: 1.5rem;
  text-align: center;
  background: #d5ecf0;
  border-radius: 10px;
}

.inspector {
  display: grid;
  gap: 0.45rem;
  padding: 0.7rem;
  font-size: 0.88rem;
  background: #fff;
  border: 2px solid #0d8fa0;
  border-radius: 14px;
}

.choices { display: flex; align-items: center; gap: 0.25rem }
.choices span { flex: 0 0 4.1rem }
.choices button { flex: 1; min-width: 0; padding-inline: 0; font-size: 1rem; font-weight: 700 }
.pick { color: #fff; border: 0 }
.pick.impossible { opacity: 0.3 }
.pick[aria-pressed="true"] { box-shadow: inset 0 0 0 2px var(--ink), inset 0 0 0 4px #fff }

.cross[aria-pressed="true"] {
  background: linear-gradient(135deg, #f3ece2 47%, #d81e2c 48% 52%, #f3ece2 53%);
}

.crossing.awaiting { background: #ffeeb8; border-radius: 8px; box-shadow: 0 0 0 3px #ffeeb8 }
.crossing.awaiting .cross { box-shadow: inset 0 0 0 2px var(--ink) }
.crossing [role="status"] { font-weight: 700; text-align: center }

.links { display: grid; grid-template-columns: repeat(3, 1fr); gap: 0.25rem }

.attendant {
  padding: 0.8rem 0.9rem;
  font-size: 0.95rem;
  line-height: 1.45;
  background: #f8ecdb;
  border-radius: 14px;
  transition: background-color 0.2s;
}

.attendant p { margin-top: 0.45rem }
.attendant.hint { background: #ffeeb8 }
.attendant.alarm { background: #ffe3e0 }
.attendant.alarm h2 { color: #b3121f }

.clue {
  display: inline-block;
  width: 1.4em;
  font-weight: 700;
  line-height: 1.4;
  color: #fff;
  text-align: center;
  background: var(--ink);
  border-radius: 50%;
}

.report { padding: 1rem; color: #fff; background: linear-gradient(#171c45, #35296b); border-radius: 14px }
.report .clock { font-size: 2.4rem; font-variant-numeric: tabular-nums; color: #ffd98a }
.report ol { display: grid; gap: 0.6rem; margin: 0.5rem 0 0; padding: 0; list-style: none }
.report li { margin: 0; transition: opacity 0.4s }
.report li.waiting { opacity: 0.55 }
.report strong { display: inline-block; margin-right: 0.3rem; padding: 0.1rem 0.5rem; border-radius: 6px }
.replay-controls { display: grid; gap: 0.4rem; margin-top: auto }

/* Tall: there's height to spare, so the room for Check's message can outlast it. */
@media (min-height: 501px) {
  .checked.kept { min-height: var(--check-message-height) }
}

/* Small: a phone has little room, whichever way it's held. */
@media (max-width: 760px), (max-height: 500px) {
  .desk { --desk-gap: 0.4rem }
  .desk h2 { font-size: 1.1rem }
  .attendant { padding: 0.5rem 0.7rem; font-size: 0.85rem; line-height: 1.3 }
  .attendant p { margin-top: 0.2rem }
  .inspector { gap: 0.25rem; padding: 0.4rem 0.5rem }
}

/* Narrow: the page scrolls, with the deck between the calendar and the rest of the desk. The
   counter, which holds the attendant and the tools, is fixed over the foot of the screen. */
@media (max-width: 760px) {
  :root {
    /* The blank at the foot of the page, which lets the deck scroll clear of the counter. */
    --counter-room: 21rem;

    /* In the replay, the height of all but the deck, and the least that the deck is squeezed to. */
    --replay-room: 28.5rem;
    --least-replay-deck: 18.5rem;
  }

  .page { height: auto; min-height: 100dvh }
  .poolside { display: flex; flex-direction: column }

  /* With no height of its own, the board takes the shape of its deck. */
  .board { height: auto; max-height: 92dvh }
  .page:has(.report) .board { max-height: max(100dvh - var(--replay-room), var(--least-replay-deck)) }

  .desk { display: contents }
  .desk > * { margin: 0.4rem 0.75rem }
  .desk > .calendar { order: -1; margin-block: 0 }

  /* This keeps its room while it's empty, so a hint or a win doesn't shift the deck. */
  .desk > .standing { order: -1; margin: -0.3rem 0.75rem 0.2rem; font-size: 0.8rem }

  /* The room for the counter never changes, so the deck can't shift under a finger as it grows. */
  .page:has(.counter) { padding-bottom: var(--counter-room) }

  .desk > .counter {
    position: fixed;
    inset: auto 0 0;
    display: flex;
    flex-direction: column;
    gap: var(--desk-gap);
    max-height: 60dvh;
    margin: 0;
    padding: var(--desk-gap) 0.5rem;
    overflow-y: auto;
    background: var(--paper);
    box-shadow: 0 -4px 14px rgb(60 30 20 / 0.18);
  }

  .attendant.idle { display: none }
  .links { display: flex }
  .links button { flex: 1; padding-inline: 0 }
  .report { padding: 0.6rem 0.8rem; font-size: 0.85rem }
  .report h2 { float: left }
  .report .clock { font-size: 1.1rem; text-align: right }
  .report ol { grid-template-columns: 1fr 1fr; gap: 0.3rem }

  /* The narrowest screens have no room for Hint's icon. */
  @media (max-width: 380px) {
    .helping > * { font-size: 0.9rem }
    .helping svg { display: none }
  }

  /* Here the desk is too low for two rows of buttons, and wide enough for one. */
  @media (min-width: 560px) and (max-height: 500px) {
    :root { --pinned-room: 6rem }
    .pinned { display: grid; grid-template-columns: repeat(2, minmax(0, 1fr)); column-gap: 0.4rem }
    .checked { grid-column: 1 / -1 }
    .pinned button { padding-inline: 0.2rem; font-size: 0.9rem }
    .pinned svg { display: none }
  }
}

/* Wide and low: the desk is beside the deck, but the buttons leave little room above them, and the
   attendant's words have it first. */
@media (min-width: 761px) and (max-height: 500px) {
  .tally, .inspector, .pinned { order: 1 }
  .tally { margin-top: 0 }
}

/* ---- How to play ---- */

.guide { width: 38rem; color: var(--ink) }
.guide header { display: flex; align-items: center; justify-content: space-between }
.guide h2 { margin: 0; font: 700 1.5rem var(--font-heading) }

/* ---- The casebook ---- */

/* It hangs from a fixed height, so its buttons stay put when a page is short. */
.casebook {
  --top: max(0.5rem, 50dvh - 22.5rem);
  width: 46rem;
  max-height: calc(100dvh - var(--top) - 0.5rem);
  margin-top: var(--top);
  padding: 0 1.25rem 1.25rem;
  color: var(--ink);
  background: var(--paper);
}

:root:has(.casebook) { overflow: hidden }
.casebook > * { margin: 0.75rem 0 0 }

.casebook > header {
  display: flex;
  align-items: center;
  justify-content: space-between;
  margin: 0 -1.25rem;
  padding: 0.8rem 1.25rem;
  color: #fff;
  background: linear-gradient(100deg, #171c45, #43307a 55%, #a83f68);
}

.casebook h2 { margin: 0; font: italic 700 1.5rem var(--font-heading) }
.casebook .totals { margin: 0; font-size: 1rem; color: #ffd98a }
.casebook > header button { color: #fff }
.casebook > header button:hover { background: rgb(255 255 255 / 0.16) }
.casebook .controls { display: flex; flex-wrap: wrap; align-items: center; justify-content: space-between; gap: 0.25rem }
.pager { display: flex; align-items: center; gap: 0.25rem }
.pager p { min-width: 5rem; margin: 0; font: 700 1.1rem var(--font-heading); text-align: center }

.casebook .controls label { margin: 0; white-space: nowrap }
.casebook .none-begun { padding: 2.5rem 1rem 1.75rem; font: italic 1.1rem var(--font-heading); text-align: center }
.casebook .none-begun:empty { margin: 0; padding: 0 }
.casebook #casebook-keys { margin-top: 0.5rem; font-size: 0.78rem }
.go-to { display: flex; flex-wrap: wrap; align-items: center; gap: 0 0.5rem }
.go-to label { display: flex; align-items: center; gap: 0.5rem; margin: 0; white-space: nowrap }
.go-to input { width: 7rem }
.go-to p { margin: 0; font-size: 0.88rem; color: #b3121f }

.mornings {
  display: grid;
  grid-template-columns: repeat(5, minmax(0, 1fr));
  gap: 0.5rem;
  padding: 0;
  list-style: none;
}

.mornings li { margin: 0 }

/* Each morning is a lounger. It's bare at first, and a win lays a fringed towel over it. */
.morning {
  position: relative;
  display: grid;
  grid-template: auto 1fr / 1fr auto;
  gap: 0.1rem;
  align-items: start;
  width: 100%;
  height: 100%;
  min-height: 4.1rem;
  padding: 0.35rem 0.6rem 0.3rem;
  font-size: 0.75rem;
  line-height: 1.15;
  color: #6b5a45;
  text-align: left;
  white-space: normal;
  background: none;
  border: 2px dashed #dcc5a6;
  border-radius: 10px;
  transition: translate 0.12s;
}

.morning strong { font: 700 1.15rem/1.2 var(--font-heading); font-variant-numeric: lining-nums }
.morning span { grid-column: 1 / -1 }
.morning svg { width: 1.2rem; height: 1.2rem }
.morning:hover { translate: 0 -2px }
.morning:focus-visible { outline: 3px solid #0d7f8f; outline-offset: 3px }

.morning.begun {
  color: var(--ink);
  background: linear-gradient(transparent 0.55rem, #d5ecf0 0 0.8rem, transparent 0 1.05rem, #d5ecf0 0 1.3rem, transparent 0), #fff;
  border: 2px solid #b9814a;
}

.morning.solved {
  --towel: #56607a;
  color: #fff;
  background:
    repeating-linear-gradient(90deg, var(--towel) 0 4px, var(--paper) 4px 7px) bottom / 100% 5px no-repeat border-box,
    linear-gradient(transparent 0.55rem, rgb(255 255 255 / 0.16) 0 0.8rem, transparent 0 1.05rem, rgb(255 255 255 / 0.16) 0 1.3rem, transparent 0),
    var(--towel);
  border-color: transparent;
  border-radius: 10px 10px 0 0;
}

.morning.unaided { --towel: #ffc94d; color: var(--ink) }
.morning.unaided svg { fill: #fff }
.morning.hinted { --towel: #0d7280 }
.morning.after-answer { --towel: #35296b }
.morning[aria-current="true"] { box-shadow: 0 0 0 1px var(--paper), 0 0 0 3px #c2255c }

.morning .here {
  position: absolute;
  top: -0.6rem;
  left: 50%;
  translate: -50%;
  padding: 0 0.4rem;
  font-size: 0.65rem;
  font-weight: 700;
  color: #fff;
  background: #c2255c;
  border-radius: 1rem;
}

@media (max-width: 760px) {
  .casebook { width: 100%; max-width: calc(100vw - 0.75rem); padding: 0 0.6rem 0.75rem }
  .casebook > header { margin-inline: -0.6rem; padding: 0.5rem 0.6rem }
  .casebook h2 { font-size: 1.2rem }
  .mornings { gap: 0.45rem 0.3rem }

  .morning {
    display: flex;
    flex-direction: column;
    align-items: center;
    justify-content: space-between;
    gap: 0;
    min-height: 3.7rem;
    padding: 0.2rem 0 0.3rem;
    font-size: 0.65rem;
    text-align: center;
  }

  .morning strong { font-size: 1rem }
  .morning strong.long { font: 700 0.72rem/1.65 Arial, sans-serif }
  .morning svg { width: 0.95rem; height: 0.95rem }
}
