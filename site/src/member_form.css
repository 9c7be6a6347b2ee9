.account { margin: 0; color: var(--muted-foreground) }

.choices { width: 100%; max-height: 40vh; overflow-y: auto; border: 1px solid var(--border); border-radius: 0.6rem }
.choices:empty { display: none }
.choices label { display: flex; align-items: center; gap: 0.6rem; width: 100%; margin: 0; padding: 0.4rem 0.7rem; font-weight: 400 }
.choices label:has(:checked) { background: var(--selected) }
.choices span { flex: 1; overflow-wrap: anywhere }

.charge { white-space: nowrap }
:checked ~ .charge { color: var(--shares); font-weight: 700 }
