.verdict { grid-template-columns: repeat(4, 1fr); gap: 1rem }

ul { display: grid; gap: 0.4rem; margin-block-start: 0.6rem; padding: 0; list-style: none }
li { display: flex; align-items: center; gap: 0.7rem; padding: 0.5rem 0.75rem; border-radius: var(--radius); background: var(--muted) }
li b { display: block; font-weight: 600 }
li > div { flex: 1; overflow-wrap: anywhere }
.critical { flex: none; background: var(--foreground); color: var(--background) }

[data-outcome=lost] li { background: light-dark(#fdeaea, #38181c) }
[data-outcome=standing] li { background: light-dark(#fef5dc, #33290f) }

@media (max-width: 30rem) {
  .verdict { grid-template-columns: repeat(2, 1fr) }
}
