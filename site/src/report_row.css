li {
  display: grid;
  grid-template-columns: minmax(0, 1fr) minmax(0, 25rem) 2.5rem;
  align-items: center;
  gap: 0.5rem 0.75rem;
  padding-block: 0.75rem;
  border-block-end: 1px solid var(--border);
}

.choices { display: grid; grid-template-columns: repeat(3, 1fr); gap: 0.5rem }
.choices button { min-height: 2.9rem }

.choices button[aria-pressed=true] {
  border-color: var(--ink);
  background: var(--wash);
  box-shadow: inset 0 0 0 1px var(--ink);
  color: var(--ink);
}

.note { grid-column: 1 / -1; overflow-wrap: anywhere }
q.note { margin-inline-start: 2.45rem }

@media (max-width: 48rem) {
  li { grid-template-columns: minmax(0, 1fr) 2.5rem }
  .more { grid-area: 1 / 2 }
  .choices { grid-column: 1 / -1 }
  .choices button { flex-direction: column; gap: 0.15rem; height: auto; padding: 0.5rem 0.25rem }
  q.note { margin: 0 }
}
