.slider {
  display: grid;
  grid-template-columns: 10.5rem 1fr 10.5rem;
  align-items: center;
  gap: 0.5rem 1.5rem;
  padding: 0.75rem 1.5rem;
  border: 1px solid var(--border);
  border-radius: 1rem;
  background: var(--card);
  box-shadow: 0 6px 20px -10px rgb(0 0 0 / 0.35);
}

.side { display: grid; margin: 0; line-height: 1.3 }
.side span { font-weight: 600 }
.side strong { font: 700 1.6rem/1.25 var(--font-heading); color: var(--foreground) }
.side small { color: var(--muted-foreground) }
.by-vote { color: var(--vote) }
.by-shares { color: var(--shares); text-align: end }

.track { --thumb: 1.5rem; display: grid; min-width: 0 }

input {
  appearance: none;
  width: 100%;
  height: 1.75rem;
  margin: 0;
  background: linear-gradient(to right, var(--vote), var(--shares)) center / 100% 0.4rem no-repeat;
  cursor: grab;
}

input::-webkit-slider-thumb {
  appearance: none;
  width: var(--thumb);
  height: var(--thumb);
  border: 0.35rem solid var(--foreground);
  border-radius: 50%;
  background: var(--card);
}

input::-moz-range-thumb {
  box-sizing: border-box;
  width: var(--thumb);
  height: var(--thumb);
  border: 0.35rem solid var(--foreground);
  border-radius: 50%;
  background: var(--card);
}

/* Where there's room, the slider stays in reach of whatever it changes. */
@media screen and (width > 46rem) and (height > 42rem) {
  .slider { position: sticky; top: 0.5rem; z-index: 20 }
}

@media (width <= 46rem) {
  .slider { grid-template-columns: 1fr 1fr; padding: 0.75rem 1rem }
  .track { grid-area: 1 / 1 / 2 / 3 }
}
