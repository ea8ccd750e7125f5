.scoreboard {
  display: grid;
  grid-template-columns: 14.5rem minmax(0, 68rem);
  place-content: center;
  align-items: center;
  gap: 2rem 2vw;
  min-height: 100svh;
  padding: 3rem 2vw;
  background: repeating-linear-gradient(transparent 0 62px, #2b171214 62px 66px), var(--pink);
}
.score { display: grid; gap: 1rem }
h2 { --face: var(--navy); --shade: var(--paper); font-size: clamp(2.6rem, 5.2vw, 4.2rem) }
.count { line-height: 1.3 }

.board {
  --face: var(--yellow);
  --shade: var(--ink);
  --justify: center;
  display: grid;
  grid-template: auto repeat(4, 1fr) / 2.2em repeat(4, minmax(0, 1fr));
  gap: .5rem;
  padding: .8rem;
  border: 4px solid var(--ink);
  border-radius: 26px 14px 22px 12px / 14px 24px 12px 22px;
  background: repeating-linear-gradient(178deg, #fff1 0 3px, transparent 3px 11px, #fff1 11px 12px, transparent 12px 23px), var(--navy);
  box-shadow: 10px 12px 0 #2b171240;
  font-size: clamp(1rem, 2.4vw, 1.6rem);
}
.fold-heading { align-self: center; font-size: .66em }

.square {
  --shade: none;
  --justify: start;
  display: grid;
  grid-template: auto auto 1fr / auto minmax(0, 1fr);
  align-items: start;
  gap: .25rem .4rem;
  padding: .4rem;
  border: 3px solid var(--ink);
  border-radius: 10px 6px 12px 7px;
  background: #eadfc6;
  color: var(--ink);
  font: .82rem/1.2 var(--font-sans);
  text-align: start;
  white-space: normal;
}
.square:has([data-ending="Spilled"]) { --face: var(--dark-red); background: #ffd0b0 }
.square:has([data-ending="Saved"]) { --face: var(--navy); background: #b4ebdf }
.square:has([data-ending="Cured"]) { --face: var(--navy); background: var(--yellow) }
button.square { cursor: pointer; rotate: -.4deg }
button.square:nth-of-type(3n) { rotate: .5deg }
.square[aria-current="true"] { box-shadow: 0 0 0 2px var(--yellow) }
button.square:is(:hover, :focus-visible) { outline: 3px solid white; outline-offset: 0 }
b { grid-column: 1 / -1; font-weight: 700 }
b span { white-space: nowrap }
/* Its size doesn't depend on its square's, so that the napkinless trail has the same scale. */
.map { grid-row: span 2; align-self: start; width: min(8.2vw, 7rem) }
.ending { font-size: 1.4em }

/* With less room, the board goes under the score, and a square's words under its table. */
@media (max-width: 70rem) {
  .scoreboard { grid-template-columns: minmax(0, 46rem) }
  .score { grid-template-columns: minmax(0, 1fr) 8.5rem; padding-inline: 3vw }
  h2 { align-self: end }
  .score .square { grid-area: 1 / 2 / 3 }
  .square { --justify: center; display: flex; flex-direction: column; align-items: center; justify-content: start; text-align: center }
  .map { align-self: center; width: min(7rem, 16vw, 28svh) }
}

@media (max-width: 36rem) {
  .scoreboard { padding-inline: 2px }
  .board { grid-template-columns: repeat(4, minmax(0, 1fr)); gap: 4px; padding: .5rem 3px; border-width: 2px; border-radius: 12px; box-shadow: none }
  .fold-heading { display: none }
  .square { gap: 2px; padding: 5px 4px; border-width: 1px; border-radius: 6px 4px 7px 5px; font-size: .75rem; line-height: 1.1 }
  b span { display: block }
  .map { width: min(20vw, 22svh) }
  .ending { font-size: 1.15em }
}
