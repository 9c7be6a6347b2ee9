.program { display: grid; gap: 0.9rem; align-content: start }
header { display: flex; flex-wrap: wrap; align-items: center; gap: 0.5rem }
h2 { flex: 1 1 18rem }

.sums { display: flex; flex-wrap: wrap; justify-content: space-between; gap: 0 1.25rem }
.spending p { display: flex; flex-wrap: wrap; align-items: center; gap: 0 1.25rem; margin: 0.4rem 0 0; font-size: 0.85rem; font-weight: 600 }
.spending label { margin: 0; font: inherit }

.months { display: grid; grid-template-columns: repeat(auto-fill, minmax(9.25rem, 1fr)); gap: 1.25rem 0.6rem }
h3 { margin: 0 0 0.5rem; color: var(--muted-foreground); font: 700 0.75rem var(--font-sans); letter-spacing: 0.05em }
ul { display: grid; grid-template-columns: minmax(0, 1fr); gap: 0.5rem; margin: 0; padding: 0; list-style: none }
li { margin: 0 }

.outing {
  display: grid;
  grid-template-columns: minmax(0, 1fr);
  gap: 0.1rem;
  width: 100%;
  padding: 0.55rem 0.7rem;
  border: 1px dashed var(--input);
  border-radius: 0.6rem;
  color: var(--muted-foreground);
  font-size: 0.78rem;
  line-height: 1.4;
  text-align: start;
  white-space: normal;
  overflow-wrap: anywhere;
  transition: background-color 0.3s, border-color 0.3s;
}

.outing:hover { background-color: var(--card) }
.outing strong { font: 400 1.02rem/1.25 var(--font-heading) }
.when { display: flex; align-items: center; justify-content: space-between }
.terrain-icon { display: flex; color: var(--terrain); font-size: 1rem }

.chosen {
  border: 1px solid var(--terrain);
  background-color: color-mix(in oklab, var(--terrain) 10%, var(--card));
  box-shadow: 0 2px 0 var(--terrain);
  color: var(--foreground);
}

.chosen strong, .chosen .verdict { font-weight: 700 }
