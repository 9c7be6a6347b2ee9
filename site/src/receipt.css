h2 { outline: none }

.reason { margin: 0; padding: 0.7rem 0.9rem; border-radius: 0.6rem; background: var(--secondary) }
.reason.chosen { background: var(--success-soft) }

.supporters { columns: 10rem; column-gap: 1.5rem; margin: 0; padding: 0; list-style: none }

.supporters li {
  display: flex;
  justify-content: space-between;
  gap: 0.5rem;
  margin: 0;
  padding-block: 0.25rem;
  border-bottom: 1px solid var(--border);
  break-inside: avoid;
}

.supporters span { overflow-wrap: anywhere }
