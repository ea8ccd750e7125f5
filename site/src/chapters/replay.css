/* The replay's look comes first, then its three layouts, and last how the page scrolls around it. */

.stage {
  position: sticky;
  top: 0;
  display: grid;
  grid-template: minmax(0, 1fr) auto / minmax(0, 1fr);
  overflow: hidden;
  background: var(--turquoise);
}

.scene { width: 100%; height: 100%; overflow: visible }

.reminder { position: relative; grid-row: 3; justify-self: center; padding: .3em 1em; border-radius: 8px 8px 0 0; background: var(--ink); color: var(--paper) }

.tally {
  position: relative;
  grid-row: 2;
  display: grid;
  grid-template-columns: repeat(4, minmax(0, 12rem));
  justify-content: center;
  gap: .6vw;
  padding: 0 1vw .6rem;
  font: .85rem/1.2 var(--font-sans);
}
.tally li { display: flex; flex-wrap: wrap; justify-content: space-between; gap: 3px; padding: 5px 4%; border: 3px solid var(--ink); border-radius: 8px; background: var(--own); color: white }
.tally b { font-variant-numeric: tabular-nums }
.tally div { width: 100%; padding-right: 14% }

@media (max-width: 1000px) {
  .tally { font-size: .75rem }
  .tally li { flex-direction: column; gap: 1px; border-width: 2px }
  .tally div { padding: 0 }
}

/* In a low window the tally stands beside the scene, and leaves out the hands. */
@media (max-height: 20rem) {
  .stage { grid-template-columns: minmax(0, 1fr) auto }
  .reminder { grid-column: 1 / -1 }
  .tally { grid-area: 1 / 2; grid-template-columns: max-content; align-content: center; gap: 3px; padding: 0 .4rem }
  .tally li { flex-direction: column; gap: 0; padding: 2px .5em; border-width: 2px }
  .tally div { display: none }
}

/* Every step is the same height, since the playhead is read from the height of the whole list. */
.steps { position: relative; box-sizing: content-box }
.steps > li { display: grid; height: var(--step) }

/* A skip stops early in this step, so its card is at the top, to be in view by then. */
#last-tile { align-content: start; outline: none }

.skip {
  justify-self: start;
  width: auto;
  min-height: 44px;
  margin-bottom: .6rem;
  padding: 0 .9em;
  font: 700 1rem var(--font-sans);
  cursor: pointer;
}

.placard {
  position: relative;
  display: grid;
  gap: .45em;
  padding: 1em 1.1em;
  border: 4px solid var(--ink);
  border-radius: 12px 8px 14px 9px;
  background: var(--paper);
  box-shadow: 7px 8px 0 var(--own, var(--red));
  font-size: clamp(1rem, 1.45vw, 1.35rem);
  line-height: 1.3;
}
.turn:not(.current) .placard { background: #eadfc6; box-shadow: none; scale: .92 }
.played { position: absolute; top: -1.1em; right: 1em; width: 5em; rotate: 5deg }
h2 { --face: var(--red); --shade: var(--yellow); font-size: 2em }
h3 { color: var(--own); font: 700 1.2em/1.15 var(--font-sans) }
dl { display: flex; justify-content: space-between; gap: .5em; margin: .2em 0 0; padding-top: .5em; border-top: 2px dotted; font-family: var(--font-sans) }
dl div { display: block }
dt { color: inherit; font-size: .72em }
dd { margin: 0; font-size: .9em; font-weight: 700 }

/* The stage stays for a while after the last card. */
.replay::after { content: ""; display: block; height: 50svh }
@media (max-aspect-ratio: 1/1) {
  .replay { background: var(--navy) }
  .replay::after { height: 20svh }
}

/* The layouts. A window has the last one that it matches, and each can be read by itself.

   --covered     How much of the window's top the stage hides the cards under.
   #reading-line A step plays while it lies across the whole of this line.
   --step        How tall a step is.
   --stop        How far down the window a skip leaves the top of the last tile's step. That's just
                 before the slam, which comes a third of the way through a step's play. */
#reading-line { position: fixed }

/* The tallest card fits in this, along with the tile that sticks out of it. */
main { --card-room: clamp(20rem, 25vw, 23rem) }

/* 1. The cards pass beside the scene. */
:global(html) { --covered: 0px }
#reading-line { top: 50svh }
.replay { --step: max(62svh, var(--card-room)); --column: clamp(20rem, 32vw, 32rem) }
@media (max-height: 520px) { .replay { --step: max(90svh, var(--card-room)) } }
.stage { height: 100svh; padding-left: var(--column) }
.steps { width: var(--column); margin: -80svh 0 0 }
.steps > li { align-content: center; padding: 0 4% 0 8% }
#last-tile { --stop: calc(50svh - .3 * var(--step)) }

/* 2. In an upright window the stage has the top, and the cards pass under it. */
@media (max-aspect-ratio: 1/1) {
  :global(html) { --covered: 60svh }
  #reading-line { top: 80svh }
  .replay { --step: max(42svh, 18rem) }
  .stage { z-index: 1; height: var(--covered); padding-left: 0; border-bottom: 4px solid var(--ink) }
  .steps { width: min(100%, 34rem); margin: 0 auto }
  .steps > li { align-content: center; padding: 0 5% }
  #last-tile { --stop: calc(80svh - .3 * var(--step)) }
}

/* 3. A small window has no room for both, so each card passes over the stage. The reading line is
   so thick that the card has gone by before its step plays. */
@media (max-width: 39rem) and (min-aspect-ratio: 1/1), (max-width: 39rem) and (max-height: 29rem) {
  :global(html) { --covered: 0px }
  #reading-line { top: calc(-1 * var(--card-room)); height: calc(var(--card-room) + 100svh) }
  .replay { --step: calc(var(--card-room) + 100svh + 20rem) }
  .stage { z-index: auto; height: 100svh; padding-left: 0; border: 0 }
  .steps { width: min(100%, 28rem); margin: 0 auto }
  .steps > li { align-content: start; padding: 1.5rem 4% 0 }
  #last-tile { --stop: -1.5rem }

  /* The first card starts just below the window. But wedging a napkin brings the reader here, and
     they have to see the skip, so a retrial's cards start most of a window higher. */
  .steps:has(.skip) { margin-top: -80svh }
}

/* When the browser scrolls by a page or to a control, it keeps clear of what a stage covers, and
   leaves room for the focus's mark. */
:global(html) {
  --mark-room: 12px;
  --clearance: calc(var(--covered) + var(--mark-room));
  scroll-padding-block: var(--clearance) var(--mark-room);
}

/* No stage covers these, so the page needn't move when they're used. A reader may still page away
   from them, into a replay, which is why ReplayFrame says when a paging key is down. */
:global(html:has(main:not(.paging) :is(.ledger, .repair, .scoreboard):focus-within)) { scroll-padding-top: var(--mark-room) }

/* `jump_to` goes to an exact place, so this cancels the clearance. A story stops at the very top. */
main :global(article), #last-tile { scroll-margin-top: calc(var(--stop, 0px) - var(--clearance)) }
