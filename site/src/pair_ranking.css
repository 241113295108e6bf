.pairs { display: grid; gap: 0.6rem }
ol { margin: 0; display: grid; gap: 0.4rem; padding: 0; list-style: none }

li {
  display: flex;
  flex-wrap: wrap;
  align-items: center;
  gap: 0.5rem 0.7rem;
  padding: 0.55rem 0.75rem;
  border: 1px solid var(--border);
  border-radius: var(--radius);
}

li.best { border-color: var(--primary); background: var(--card) }
li > div { flex: 1 1 11rem; overflow-wrap: anywhere }
li b { margin-inline-end: 0.5rem; font-weight: 600 }
.markers { display: flex; gap: 0.2rem }
