.replay { display: grid; grid-template-columns: minmax(0, 1fr); align-items: start; gap: 1.5rem }
ol, ul { margin: 0; padding: 0; list-style: none }
li, p, h3 { margin: 0 }

.order { display: grid; gap: 0.4rem }
.order p { color: var(--muted-foreground); font-size: 0.85rem }
.order :is(p, ol, ul) + h3 { margin-top: 0.75rem }

.line {
  display: flex;
  justify-content: space-between;
  gap: 0.5rem;
  width: 100%;
  padding: 0.35rem 0.7rem;
  border-radius: 0.5rem;
  text-align: start;
  white-space: normal;
  overflow-wrap: anywhere;
}

.line b { white-space: nowrap }
button.line:hover { background: var(--selected) }
button.line[aria-pressed="true"] { background: var(--shares); color: var(--card) }

.round { display: grid; gap: 0.6rem; padding: 1rem; border: 1px solid var(--border); border-radius: 1rem; background: var(--card) }
.round header { display: flex; align-items: center; gap: 0.4rem }
.round h2 { flex: 1 }
.story { min-height: 2lh; overflow-wrap: anywhere }

.passed-over { padding: 0.5rem 0.75rem; border-radius: 0.5rem; background: var(--secondary); font-size: 0.85rem; overflow-wrap: anywhere }
.passed-over h3 { color: var(--muted-foreground); font: 700 0.75rem/1.8 var(--font-sans) }

.purses { display: grid; grid-template-columns: repeat(auto-fill, minmax(9.25rem, 1fr)); gap: 0.3rem }
.purses li { display: flex; flex-wrap: wrap; justify-content: space-between; gap: 0.1rem; padding: 0.35rem 0.5rem; border-radius: 0.5rem }
.purses .supporter { background: var(--warning-soft) }
.purses small { font-size: 0.72rem }
.owner, .gauge { width: 100% }
.owner { overflow: hidden; font-size: 0.85rem; text-overflow: ellipsis; white-space: nowrap }
.supporter .owner { font-weight: 700 }
.left { color: var(--muted-foreground) }
.gauge .paid { color: var(--warning-mark) }
small.paid { color: var(--warning); font-weight: 700 }

@media (width > 56rem) {
  .replay { grid-template-columns: 19rem minmax(0, 1fr) }

  /* The top-up rounds are far down the list, so the round that's picked stays beside it. */
  .round { position: sticky; top: 8.5rem }
}
