.replay { --column: clamp(20rem, 32vw, 32rem); --stage: 100svh; --step: max(62svh, var(--card-room)) }

.stage {
  position: sticky;
  top: 0;
  display: grid;
  grid-template: minmax(0, 1fr) auto / minmax(0, 1fr);
  height: var(--stage);
  padding-left: var(--column);
  overflow: hidden;
  background: var(--turquoise);
}

.scene { width: 100%; height: 100%; overflow: visible }

.reminder { position: relative; grid-row: 3; justify-self: center; padding: .3em 1em; border-radius: 8px 8px 0 0; background: var(--ink); color: var(--paper) }

.tally {
  position: relative;
  grid-row: 2;
  display: grid;
  grid-template-columns: repeat(4, minmax(0, 12rem));
  justify-content: center;
  gap: .6vw;
  padding: 0 1vw .6rem;
  font: .85rem/1.2 var(--font-sans);
}
.tally li { display: flex; flex-wrap: wrap; justify-content: space-between; gap: 3px; padding: 5px 4%; border: 3px solid var(--ink); border-radius: 8px; background: var(--own); color: white }
.tally b { font-variant-numeric: tabular-nums }
.tally div { width: 100%; padding-right: 14% }

/* Every step is the same height, since the playhead is read from the height of the whole list. */
.steps { position: relative; box-sizing: content-box; width: var(--column); margin-top: -80svh }
.steps > li { display: grid; align-content: center; height: var(--step); padding: 0 4% 0 8% }
.replay::after { content: ""; display: block; height: 50svh }

/* A skip stops three tenths of the way through this step, while the tile is still in the air. Its
   card is at the top of the step, so as to be in view by then. */
#last-tile { align-content: start; outline: none; scroll-margin-top: calc(var(--reading-line) - var(--clearance) - .3 * var(--step)) }

.skip {
  justify-self: start;
  width: auto;
  min-height: 44px;
  margin-bottom: .6rem;
  padding: 0 .9em;
  border: 3px solid var(--ink);
  border-radius: 8px;
  background: var(--yellow);
  box-shadow: 4px 4px 0 var(--ink);
  color: var(--ink);
  font: 700 1rem var(--font-sans);
  cursor: pointer;
}
.skip:hover, .skip:focus-visible { background: var(--paper) }

.placard {
  position: relative;
  display: grid;
  gap: .45em;
  padding: 1em 1.1em;
  border: 4px solid var(--ink);
  border-radius: 12px 8px 14px 9px;
  background: var(--paper);
  box-shadow: 7px 8px 0 var(--own, var(--red));
  font-size: clamp(1rem, 1.45vw, 1.35rem);
  line-height: 1.3;
}
.turn:not(.current) .placard { background: #eadfc6; box-shadow: none; scale: .92 }
.played { position: absolute; top: -1.1em; right: 1em; width: 5em; rotate: 5deg }
h2 { --face: var(--red); --shade: var(--yellow); font-size: 2em }
h3 { color: var(--own); font: 700 1.2em/1.15 var(--font-sans) }
dl { display: flex; justify-content: space-between; gap: .5em; margin: .2em 0 0; padding-top: .5em; border-top: 2px dotted; font-family: var(--font-sans) }
dl div { display: block }
dt { color: inherit; font-size: .72em }
dd { margin: 0; font-size: .9em; font-weight: 700 }

@media (max-width: 1000px) {
  .tally { font-size: .75rem }
  .tally li { flex-direction: column; gap: 1px; border-width: 2px }
  .tally div { padding: 0 }
}

@media (max-height: 520px) {
  .replay { --step: max(90svh, var(--card-room)) }
}

/* On a tall screen the stage has the top, and the cards pass under it. */
@media (max-aspect-ratio: 1/1) {
  .replay { --column: 0px; --stage: var(--covered); --step: max(42svh, 18rem); background: var(--navy) }
  .replay::after { height: 20svh }
  .stage { z-index: 1; border-bottom: 4px solid var(--ink) }
  .steps { width: min(100%, 34rem); margin: 0 auto }
  .steps > li { padding: 0 5% }
}

/* A small window has no room for both, so each card passes over the stage, and then its step plays.
   style.css has the reading line that goes with this. */
@media (max-width: 39rem) and (min-aspect-ratio: 1/1), (max-width: 39rem) and (max-height: 29rem) {
  .replay { --column: 0px; --stage: 100svh; --step: calc(var(--card-room) + 100svh + 20rem) }
  .stage { z-index: auto; border: 0 }
  .steps { width: min(100%, 28rem); margin: 0 auto }
  .steps > li { align-content: start; padding: 1.5rem 4% 0 }
  .steps:has(.skip) { margin-top: -80svh }
  #last-tile { scroll-margin-top: calc(-1.5rem - var(--clearance)) }
}

/* In a low window the tally stands beside the scene, and leaves out the hands. */
@media (max-height: 20rem) {
  .stage { grid-template-columns: minmax(0, 1fr) auto }
  .reminder { grid-column: 1 / -1 }
  .tally { grid-area: 1 / 2; grid-template-columns: max-content; align-content: center; gap: 3px; padding: 0 .4rem }
  .tally li { flex-direction: column; gap: 0; padding: 2px .5em; border-width: 2px }
  .tally div { display: none }
}
