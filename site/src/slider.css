.slider {
  display: grid;
  grid-template-columns: 10.5rem 1fr 10.5rem;
  align-items: center;
  gap: 0.5rem 1.5rem;
  padding: 0.75rem 1.5rem;
  border: 1px solid var(--border);
  border-radius: 1rem;
  background: var(--card);
  box-shadow: 0 6px 20px -10px rgb(0 0 0 / 0.35);
}

.side { display: grid; margin: 0; line-height: 1.3 }
.side span { font-weight: 600 }
.side strong { font: 700 1.6rem/1.25 var(--font-heading); color: var(--foreground) }
.side small { color: var(--muted-foreground) }
.by-shares { text-align: end }

.track { --thumb: 1.5rem; display: grid; min-width: 0 }
.key { color: var(--muted-foreground); font-size: 0.75rem; line-height: 1; text-align: center }

/* The middle of each bar is over the middle of the thumb at that stop. */
.forecast {
  display: flex;
  height: 2.9rem;
  margin-inline: calc(var(--thumb) / 2 - (100% - var(--thumb)) / 40);
}

.forecast button {
  display: flex;
  flex: 1 1 0;
  flex-direction: column;
  align-items: center;
  justify-content: end;
  gap: 1px;
  min-width: 0;
  padding: 0;
  color: var(--left-out);
  font-size: clamp(0.6rem, 1.4vw, 0.75rem);
  line-height: 1.2;
}

.forecast.stale { opacity: 0.3 }
.forecast .nobody { color: var(--shares) }
.bar { flex: none; width: 72%; border-radius: 3px 3px 0 0; background: currentColor; opacity: 0.3 }
.forecast button:hover .bar { opacity: 0.6 }
.forecast button[aria-pressed="true"] { font-size: 0.9rem; font-weight: 700 }
.forecast button[aria-pressed="true"] .bar { opacity: 1 }

input {
  appearance: none;
  width: 100%;
  height: 1.75rem;
  margin: 0;
  background: linear-gradient(to right, var(--vote), var(--shares)) center / 100% 0.4rem no-repeat;
  cursor: grab;
}

input::-webkit-slider-thumb {
  appearance: none;
  width: var(--thumb);
  height: var(--thumb);
  border: 0.35rem solid var(--foreground);
  border-radius: 50%;
  background: var(--card);
}

input::-moz-range-thumb {
  box-sizing: border-box;
  width: var(--thumb);
  height: var(--thumb);
  border: 0.35rem solid var(--foreground);
  border-radius: 50%;
  background: var(--card);
}

/* Where there's room, the slider stays in reach of whatever it changes. */
@media screen and (width > 46rem) and (height > 42rem) {
  .slider { position: sticky; top: 0.5rem; z-index: 20 }
}

@media (width <= 46rem) {
  .slider { grid-template-columns: 1fr 1fr; padding: 0.75rem 1rem }
  .track { grid-area: 1 / 1 / 2 / 3 }
}
