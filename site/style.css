@import "stet/look";

@palette { color: #1f6b4f; gray: warm }

:root {
  --font-heading: "Iowan Old Style", "Palatino Linotype", Charter, "Liberation Serif", serif;
  --font-size: 15px;
  --paper: #f7f3ea;
  --booked: #1d5f8a;
  --vote: #7a4a9e;
  --shares: #1f6b4f;
  --top-ups: #8a5a00;
  --left-out: #b3372b;
  --gentle: #0d8577;
  --hills: #cc6f0a;
  --summit: #3559b0;
}

@media screen and (prefers-color-scheme: dark) {
  :root {
    --paper: #101211;
    --booked: #86c5ee;
    --vote: #c9a2ea;
    --shares: #7fd1ab;
    --top-ups: #e6c65c;
    --left-out: #ff9385;
    --gentle: #4fd0bd;
    --hills: #f3ad4e;
    --summit: #8fb0ff;
  }
}

html, body { background: var(--paper) }

/* What gets the focus is scrolled clear of the slider, which sticks to the top. */
html { scroll-padding-top: 8.5rem }

/* The same goes for the warning of unsaved changes, which floats at the bottom. */
html:has(.saving-alert) { scroll-padding-bottom: min(16rem, 35dvh) }

.page { max-width: 76rem; margin-inline: auto; padding: 0 clamp(0.75rem, 3vw, 2rem) 1.25rem }
.page > main { display: grid; grid-template-columns: minmax(0, 1fr); gap: 1rem }

.top { display: flex; align-items: center; justify-content: space-between; min-height: 3.75rem }
.top h1 { display: flex; align-items: center; gap: 0.5rem; margin: 0; font-size: clamp(1rem, 4vw, 1.35rem) }
.top h1 svg { color: var(--shares) }
.tools { display: flex; gap: 0.25rem }

/* Each terrain has one color, wherever it's shown. */
[data-terrain="gentle"] { --terrain: var(--gentle) }
[data-terrain="hills"] { --terrain: var(--hills) }
[data-terrain="summit"] { --terrain: var(--summit) }

.terrain::before {
  content: "";
  display: inline-block;
  width: 0.65em;
  height: 0.65em;
  margin-inline-end: 0.35em;
  border-radius: 50%;
  background: var(--terrain, gray);
}

h2 { margin: 0; font: 700 1.35rem/1.25 var(--font-heading); overflow-wrap: anywhere }

.by-booking { color: var(--booked) }
.by-vote { color: var(--vote) }
.by-shares { color: var(--shares) }
.by-top-ups { color: var(--top-ups) }

/* A bar that its children fill, each in its own color. */
.gauge { display: flex; height: 0.6rem; overflow: hidden; border-radius: 1rem; background: var(--accent) }
.gauge > * { background: currentColor; transition: width 0.3s }

.season { display: grid; grid-template-columns: minmax(0, 1fr); align-items: start; gap: 1.5rem }

@media screen and (width > 56rem) {
  .season { grid-template-columns: 19rem minmax(0, 1fr) }
}

.promises {
  display: grid;
  grid-template-columns: repeat(auto-fit, minmax(15rem, 1fr));
  gap: 0.75rem 2rem;
  margin-top: 2.5rem;
  padding-top: 1.25rem;
  border-top: 1px solid var(--border);
  color: var(--muted-foreground);
  font-size: 0.85rem;
}

.promises p { display: flex; align-items: center; gap: 0.7rem; margin: 0 }
.promises svg { flex: none; width: 1.5rem; height: 1.5rem; color: var(--shares) }
