@import "stet/look";

@palette { color: #1f6b4f; gray: warm }

:root {
  --font-heading: "Iowan Old Style", "Palatino Linotype", Charter, "Liberation Serif", serif;
  --font-size: 15px;
  --paper: light-dark(#f7f3ea, #151716);
  --vote: light-dark(#7a4a9e, #c9a2ea);
  --shares: light-dark(#1f6b4f, #7fd1ab);
  --left-out: light-dark(#b3372b, #ff9385);
}

body { background: var(--paper) }

.page { max-width: 76rem; margin-inline: auto; padding: 0 clamp(0.75rem, 3vw, 2rem) 4rem }
.page > main { display: grid; grid-template-columns: minmax(0, 1fr); gap: 1rem }

.top { display: flex; align-items: center; justify-content: space-between; min-height: 3.75rem }
.top h1 { display: flex; align-items: center; gap: 0.5rem; font-size: clamp(1rem, 4vw, 1.35rem) }
.top h1 svg { color: var(--shares) }
