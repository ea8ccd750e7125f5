.verdict {
  display: grid;
  grid-template-columns: minmax(0, 33rem) minmax(0, clamp(20rem, 78svh, 46rem));
  place-content: center;
  align-items: center;
  gap: 2rem 4vw;
  min-height: 100svh;
  padding: 4rem 5vw;
  border-block: 5px solid var(--ink);
  background: repeating-conic-gradient(at 72% 50%, #ffffff0a 0 10deg, transparent 0 20deg), var(--navy);
  color: var(--paper);
}
.ruling { display: grid; gap: 1.3rem }
h2 { --face: var(--yellow); --shade: var(--red); font-size: clamp(3rem, 7vw, 5.6rem) }
.sentence { font-size: clamp(1.2rem, 1.9vw, 1.55rem); line-height: 1.35 }
.stamped { display: flex; flex-wrap: wrap; align-items: center; gap: .7rem 1.2rem; font-size: 1.1rem; line-height: 1.35 }
.stamped p { flex: 1 1 16rem }
h3 { --face: var(--red); --shade: none; --justify: center; width: 9.5rem; padding: .4em 0 .3em; border: 5px double var(--red); border-radius: 6px; background: var(--paper); font-size: 1.3rem; rotate: -5deg }

@media (max-aspect-ratio: 1/1), (max-width: 36rem) {
  .verdict { grid-template-columns: minmax(0, 36rem) }
}
