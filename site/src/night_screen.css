fieldset { display: grid; gap: 0.9rem; max-width: none; margin-block-end: 1.5rem }
.ticks { max-width: none; display: grid; grid-template-columns: repeat(auto-fill, minmax(10.5rem, 1fr)); gap: 0.5rem }

.tick, .mark {
  display: flex;
  align-items: center;
  gap: 0.6rem;
  width: auto;
  padding: 0.65rem 0.75rem;
  border: 1px solid var(--border);
  border-radius: var(--radius);
  background: var(--card);
  color: var(--foreground);
  opacity: 1;
}

:is(.tick, .mark) > span { flex: 1; overflow-wrap: anywhere }
.tick small { display: block; font-weight: 400 }
:is(.tick, .mark):has(:checked) { border-color: var(--primary); box-shadow: inset 0 0 0 1px var(--primary); font-weight: 600 }

/* So that the link to the marks doesn't leave their heading under the bar. */
#marks { scroll-margin-block-start: 4.5rem }
