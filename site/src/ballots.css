.ballots { display: grid; grid-template-columns: minmax(0, 1fr); gap: 0.9rem; padding: 1rem; border: 1px solid var(--border); border-radius: 1rem; background: var(--background); isolation: isolate }
header { display: flex; flex-wrap: wrap; align-items: center; gap: 0.5rem }
header > div { flex: 1 1 20rem }
header p { margin: 0 }

/* With the page scrolled to its end, the headings are still clear of the slider. */
.pin-first { max-height: max(25rem, 100dvh - 17rem) }

/* What gets the focus is scrolled clear of the headings and the names, which stay in place. */
.pin-first { scroll-padding-block-start: 9.5rem; scroll-padding-inline-start: 152px }

.ballots :global(th) { vertical-align: bottom }
.ballots :global(td) { padding-block: 0 }
.ballots :global(.tick-cell) { position: relative; padding: 0 }

th { width: 48px; height: 8.75rem; padding: 0; contain: paint }

.upright {
  position: absolute;
  inset: 0.5rem 0;
  display: grid;
  align-content: center;
  writing-mode: vertical-rl;
  rotate: 180deg;
  line-height: 1.2;
}

.upright b { overflow: hidden; text-overflow: ellipsis; font-weight: 400 }
.chosen b { color: var(--foreground); font-weight: 700 }
.chosen { background: color-mix(in oklab, var(--terrain) 14%, var(--card)) }

.tick { position: absolute; inset: 0; display: flex; align-items: center; justify-content: center; cursor: pointer }
.tick input { margin: 0; accent-color: var(--terrain); --primary: var(--terrain); --ring: var(--terrain) }

.name { display: block; max-width: 100%; overflow: hidden; text-overflow: ellipsis; white-space: nowrap }
.joinable { padding: 0.1rem 0.55rem; border-radius: 1rem }
.nothing { background: var(--left-out); color: var(--card); font-weight: 700 }
