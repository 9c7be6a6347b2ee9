.left-out {
  display: grid;
  grid-template-columns: minmax(0, 1fr);
  gap: 0.5rem;
  padding: 1rem;
  border: 1px solid var(--border);
  border-radius: 1rem;
  background: var(--card);
  outline: none;
}

p { margin: 0 }
.nobody { display: grid; justify-items: center; gap: 0.5rem; padding: 1.5rem 1rem; color: var(--shares); font-weight: 600; text-align: center }
.nobody :global(svg) { width: 2.5rem; height: 2.5rem }

ul { max-height: 48rem; margin: 0; padding: 0; overflow-y: auto; list-style: none }
li { margin: 0 }

.suggestion, .person {
  display: flex;
  align-items: center;
  gap: 0.6rem;
  width: 100%;
  border-radius: 0.6rem;
  line-height: 1.3;
  text-align: start;
  white-space: normal;
  overflow-wrap: anywhere;
}

.suggestion { padding: 0.45rem 0.75rem; background: var(--selected); color: var(--shares) }
.person { padding: 0.4rem 0.25rem }
.suggestion:hover, .person:hover { background: var(--secondary) }
.suggestion span, .about { display: grid; flex: 1 }
small { color: var(--muted-foreground); font-size: 0.78rem }
.newly { color: var(--left-out) }
