.mountain {
  position: relative;
  overflow: hidden;
  border-radius: 1rem;
  background: linear-gradient(light-dark(#d6e9f1, #131d2e), light-dark(#fdf1d9, #34364a) 70%);
}

.caption { position: relative; z-index: 1; display: grid; gap: 0.35rem; padding: 1.25rem 1.25rem 0 }
.caption p { margin: 0 }
.club { display: flex; flex-wrap: wrap; align-items: baseline; gap: 0 0.3em; min-width: 0 }
.club-name { color: var(--shares); font-weight: 700; overflow: hidden; text-overflow: ellipsis; white-space: nowrap }
.finding { font-size: clamp(1.6rem, 3vw, 2.4rem); line-height: 1.1; font-weight: 700; font-family: var(--font-heading) }
.guide { max-width: 31rem }
.legend { display: flex; flex-wrap: wrap; gap: 0 0.8rem; font-size: 0.85rem }

.slope { position: relative; isolation: isolate; height: clamp(11rem, 29vw, 23rem) }

.hiker {
  position: absolute;
  min-width: 0;
  min-height: 0;
  padding: 0;
  color: var(--terrain, gray);
  translate: -50%;
  scale: 1.15;
  transform-origin: bottom;
}

@media (prefers-reduced-motion: no-preference) {
  .hiker { transition: left var(--pace, 0.7s) ease-in-out, bottom var(--pace, 0.7s) ease-in-out }
  .hiker:nth-child(3n) { --pace: 0.9s }
  .hiker:nth-child(3n + 1) { --pace: 1.1s }
}

.camps {
  display: grid;
  grid-auto-flow: column;
  grid-auto-columns: minmax(0, 1fr);
  margin: 0;
  padding: 0;
  list-style: none;
  background: light-dark(#24483a, #17261f);
  color: #fff;
  font-size: 0.85rem;
  text-align: center;
}

.camps li { margin: 0; padding: 0.4rem 0.15rem }
.camps strong { font-size: 1.05rem }
.camps .stranded { background: #a93426 }
.camps .deserted { color: #a3bab0 }

/* On a wide screen the words fit in the sky, above the lower camps. */
@media (width > 64rem) {
  .caption { position: absolute; max-width: 70%; padding: 1.25rem 1.75rem; pointer-events: none }
  .caption button { pointer-events: auto }
  .slope { height: 23rem }
}

@media (width <= 46rem) {
  /* The slider mustn't move under a finger when the headline gets shorter. */
  .finding { min-height: 2lh }
  .hiker { scale: 1.8 }
  .camps { font-size: 0.68rem; line-height: 1.2 }
  .camps strong { display: block }
}
