.cast { display: grid; justify-items: center; gap: 1.5rem; padding: 5rem 4vw 6rem; border-block: 5px solid var(--ink) }
h2 { --face: var(--navy); --shade: var(--yellow); --justify: center; font-size: clamp(2.2rem, 6vw, 4rem) }
ul { display: grid; grid-template-columns: repeat(4, 1fr); gap: clamp(.8rem, 2vw, 2rem); max-width: 70rem; margin-top: 1rem }

li {
  display: grid;
  grid-template-rows: auto auto 1fr;
  gap: .6rem;
  padding-bottom: 1rem;
  border: 4px solid var(--ink);
  border-radius: 10px 16px 8px 14px;
  overflow: hidden;
  background: #fffdf6;
  box-shadow: 6px 7px 0 var(--own);
  font-size: 1.05rem;
  line-height: 1.3;
  rotate: -1deg;
}
li:nth-child(even) { rotate: 1deg }
li > :not(.portrait) { margin-inline: 7% }
.portrait { border-bottom: 4px solid var(--ink); background: color-mix(in oklch, var(--own) 45%, white) }
h3 { --face: var(--own); --shade: none; margin-top: .3rem; font-size: clamp(1.15rem, 2.3vw, 1.8rem) }

@media (max-width: 760px) {
  ul { grid-template-columns: 1fr 1fr }
  .kicker { letter-spacing: .04em }
}
