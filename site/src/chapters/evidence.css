.exhibit {
  display: grid;
  grid-template-columns: minmax(0, 25rem) minmax(0, clamp(26rem, 88svh, 56rem));
  place-content: center;
  align-items: center;
  gap: 3rem 5vw;
  min-height: 100svh;
  padding: 5rem 4vw 4rem;
  border-top: 5px solid var(--ink);
  /* The walls are clapboard. */
  background: repeating-linear-gradient(transparent 0 62px, #2b171214 62px 66px), var(--wall);
}
.exhibit-b { --wall: var(--yellow); --board: var(--navy) }
.exhibit-c { --wall: #6fd3c9; --board: var(--red) }
.exhibit-d { --wall: #ffb27a; --board: var(--green) }

.account { display: grid; gap: 1rem }
h2 { --face: var(--board); --shade: var(--paper); font-size: clamp(2.2rem, 4.6vw, 3.8rem) }
.finding { font-size: clamp(1.2rem, 1.8vw, 1.5rem); line-height: 1.35 }
.footnote { font: .92rem/1.45 var(--font-sans) }

.sign {
  position: relative;
  padding: 2.4%;
  border: 4px solid var(--ink);
  border-radius: 26px 14px 22px 12px / 14px 24px 12px 22px;
  /* The stripes are the marks of a wide brush. */
  background: repeating-linear-gradient(178deg, #fff1 0 3px, transparent 3px 11px, #fff1 11px 12px, transparent 12px 23px), var(--board);
  box-shadow: 10px 12px 0 #2b171240;
  transform-origin: 50% -3rem;
  rotate: -1deg;
}
/* This is the string that the sign hangs by. */
.sign::before {
  content: "";
  position: absolute;
  inset: auto 22% 100%;
  height: 3rem;
  background: var(--ink);
  clip-path: polygon(0 100%, 50% 0, 100% 100%, 95% 100%, 50% 10%, 5% 100%);
}
figcaption { --face: var(--yellow); --shade: var(--ink); --justify: center; padding: .3em 0 .4em; font-size: clamp(1.25rem, min(3vw, 5svh), 3rem) }
.chart { padding: 1.5%; border-radius: 10px 18px 12px 16px; background: var(--paper) }

/* A sign swings in as it's scrolled into view, and back out as it's scrolled away. */
@supports (animation-timeline: view()) {
  @media (prefers-reduced-motion: no-preference) {
    .sign { animation: swing linear both; animation-timeline: view(); animation-range: entry 0% entry 95% }
  }
}
@keyframes swing {
  0% { rotate: -14deg }
  50% { rotate: 5deg }
  80% { rotate: -3deg }
}

@media (max-aspect-ratio: 1/1), (max-width: 36rem) {
  .exhibit { grid-template-columns: minmax(0, 44rem); gap: 4rem; min-height: 0; padding: 3rem 3vw 4rem }
  .account { padding-inline: 3vw }
}
