.repair {
  display: grid;
  grid-template-columns: minmax(0, 29rem) minmax(0, clamp(22rem, 84svh, 50rem));
  place-content: center;
  align-items: center;
  gap: 2rem 4vw;
  min-height: 100svh;
  padding: 3rem 5vw;
  border-block: 5px solid var(--ink);
  background: repeating-conic-gradient(at 70% 50%, #fff2 0 10deg, transparent 0 20deg), #6fd3c9;
}
.invitation { display: grid; gap: 1.2rem; font-size: clamp(1.2rem, 1.8vw, 1.5rem); line-height: 1.35 }
h2 { --face: var(--navy); --shade: var(--paper); font-size: clamp(2.6rem, 5.2vw, 4.2rem) }

.folds { display: grid; grid-template-columns: repeat(4, minmax(0, 6rem)); gap: .6rem; min-width: 0; margin: 0; padding: 0; border: 0 }
legend { margin-bottom: .5rem; padding: 0; color: inherit }
.folds label {
  position: relative;
  display: grid;
  grid-template-columns: 1fr;
  justify-items: center;
  gap: .2em;
  width: auto;
  margin: 0;
  padding: .3em 0;
  font: 700 clamp(.8rem, 1.3vw, 1.05rem) var(--font-sans);
  white-space: nowrap;
}
.folds label:has(:focus-visible) { outline: 3px solid var(--ink); outline-offset: 4px }
.folds input { position: absolute; inset: 0; width: 100%; height: 100%; margin: 0; border-radius: 0; opacity: 0; cursor: pointer }
.folds svg { width: 3em }

.workbench { position: relative }
button {
  position: absolute;
  display: flex;
  align-items: center;
  gap: .4em;
  min-height: 44px;
  padding: .25em .7em;
  font: 700 clamp(.75rem, 1.3vw, 1.05rem)/1 var(--font-sans);
  text-align: start;
  text-transform: uppercase;
  white-space: nowrap;
  cursor: pointer;
}
button small { display: block; color: inherit; font-size: max(.8em, .7rem); line-height: 1; text-transform: none }
button svg { width: 2.2em; height: auto }
/* On a small workbench, this one hangs below it to stay clear of the two at the sides. */
.at-front { top: max(100% - 44px, 67% + 52px); left: 50%; translate: -50% }
.at-back { top: -2%; left: 50%; translate: -50% }
.at-left { top: 67%; left: 0 }
.at-right { top: 67%; right: 0 }

@media (max-aspect-ratio: 1/1), (max-width: 36rem) {
  .repair { grid-template-columns: minmax(0, 38rem) }
}
