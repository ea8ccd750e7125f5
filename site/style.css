@import "stet/look";

@palette { color: #d8321f; gray: warm }

/* The sign painter's tins. The signs are painted in daylight, so there's no dark mode. */
:root {
  --ink: #2b1712;
  --paper: #fff6df;
  --coffee: #5e3216;
  --red: #d8321f;
  --dark-red: #a02316;
  --yellow: #ffc72c;
  --turquoise: #35bdb4;
  --pink: #f78fa7;
  --navy: #16356b;
  --green: #0a7d55;
  --tabletop: #fbe7b2;

  --font-sans: "Trebuchet MS", "Avenir Next", "Segoe UI", "Liberation Sans", sans-serif;
  --font-story: "Iowan Old Style", Charter, Georgia, "Liberation Serif", serif;
}

/* The scroll position is the story's only clock, so nothing may adjust it. */
html { overflow-anchor: none; scroll-behavior: auto }

main { overflow-x: clip; background: var(--paper); color: var(--ink); font: 1.2rem/1.45 var(--font-story) }
h1, h2, h3, p, figure, ol, ul { margin: 0; padding: 0 }
ol, ul { list-style: none }
svg { display: block }
svg text { fill: var(--ink); font-family: var(--font-sans); font-weight: 700 }

.kicker { font: 700 .8rem/1.3 var(--font-sans); letter-spacing: .12em; text-transform: uppercase }

/* Every drawing has the same dark outline. */
.inked { stroke: var(--ink); stroke-width: var(--line, 3); stroke-linecap: round; stroke-linejoin: round }

.standfirst { max-width: 36em; font-size: clamp(1.1rem, 2vw, 1.35rem); text-align: center }

/* The skip, the folds and the legs. One that's been chosen is navy. */
.yellow-button {
  border: 3px solid var(--ink);
  border-radius: 8px;
  background: var(--yellow);
  box-shadow: 4px 4px 0 var(--ink);
  color: var(--ink);
}
.yellow-button:is(:hover, :focus-visible) { background: var(--paper) }
.yellow-button:is([aria-pressed="true"], :has(:checked)) { background: var(--navy); color: white }

/* A player's color is the same on their shirt and in every chart. */
.by-tata { --own: #9a34a8; --skin: #a9693f; --trousers: #5b2470; --shoes: #e9b13a }
.by-ramon { --own: #d43d16; --skin: #8d5533; --trousers: #34507a; --shoes: #6b4226 }
.by-yesenia { --own: #0a8058; --skin: #9c5f38; --trousers: #0a6446; --shoes: white }
.by-fello { --own: #1f66d1; --skin: #b97d50; --trousers: #e6d5ae; --shoes: white; --toecaps: #2b1712 }

footer { padding: 1.4rem 5vw; background: var(--ink); color: var(--paper); font: .9rem/1.4 var(--font-sans); text-align: center }
article:focus { outline: none }
.floating-panel { font: .95rem/1.3 var(--font-sans) }
