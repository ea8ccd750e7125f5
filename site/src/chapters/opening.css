header { height: 190svh; background: var(--yellow) }
.screen { position: sticky; top: 0; height: 100svh; overflow: hidden }
.midair { position: absolute; right: 2vw; bottom: 0; width: min(52vw, 100svh); overflow: visible }

.title {
  position: relative;
  display: grid;
  align-content: center;
  gap: 2.4svh;
  width: 48vw;
  height: 100%;
  padding-left: 6vw;
}
h1 { --face: var(--red); --shade: var(--ink); max-width: 5.6em; font-size: min(7.4vw, 13svh) }
.lede { max-width: 25em; font-size: clamp(1rem, min(1.75vw, 3.4svh), 1.8rem); line-height: 1.4 }
.cue { justify-self: start; padding: .7em 1.1em; background: var(--ink); color: var(--paper); rotate: -2deg }

@media (max-aspect-ratio: 1/1) {
  .title { align-content: start; gap: 1.6svh; width: auto; padding: 3svh 6vw }
  h1 { font-size: min(14vw, 6.4svh) }
  .lede { font-size: clamp(1rem, 2.1svh, 1.5rem) }
  .midair { width: min(96vw, 42svh, 100svh - 20rem) }
}

@media (max-height: 520px) and (min-aspect-ratio: 1/1) {
  h1 { max-width: none; font-size: min(5.4vw, 12svh) }
}

/* In a small window the title runs across the top, and the cup keeps to a corner. */
@media (max-width: 39rem) and (max-height: 29rem), (max-height: 20rem) {
  .title { align-content: center; gap: 2.4svh; width: auto; padding: 0 4vw }
  .kicker { letter-spacing: 0; text-transform: none }
  h1 { max-width: none; font-size: min(5.2vw, 14svh) }
  .lede { max-width: min(62vw, 30em); font-size: 1rem; line-height: 1.15 }
  .cue { padding: .3em .8em }
  .midair { right: 0; width: min(34vw, 62svh) }
}
