.coverage-grid { min-width: 0; margin-block-start: 1.5rem }
.coverage-grid :global(:is(th, td):first-child) { min-width: min(15rem, 42vw); text-align: start }
.coverage-grid :global(td:has(> button)) { padding: 3px }

/* The rows scroll under the desks' names, which stay clear of the app's bar. Paper has no limit. */
@media screen {
  .rows { max-height: calc(100dvh - var(--look-bars)); scroll-padding-block-start: min(11rem, 40dvh) }
  .rows :global(thead th) { translate: 0 var(--under-bar, 0) }
}

/* In the table's own padding, a sliver of a column would show to the left of the points' names. */
.rows { margin-inline-start: 0; padding-inline-start: 0 }

.desk-heading { padding: 0.6rem 0.25rem; color: var(--foreground); text-align: center; white-space: normal }
.desk-heading > span { display: block; margin-block-start: 0.25rem }

.cell {
  display: grid;
  place-content: center;
  gap: 0;
  width: 100%;
  min-width: 7.5rem;
  height: 3rem;
  border-radius: 0.4rem;
  background: var(--wash);
  color: var(--ink);
  text-align: center;
}

.cell:hover { box-shadow: inset 0 0 0 2px var(--ink) }
.cell.untested { border: 1px dashed var(--border) }
.cell b { display: flex; align-items: center; justify-content: center; gap: 0.3rem; font-size: 0.85rem; font-weight: 600 }
.cell.untested b { font-weight: 400 }
.cell small { color: inherit; font-size: 0.72rem }

/* On a narrow screen a cell keeps only its icon, so that several desks fit side by side. */
@media (max-width: 62rem) {
  .cell { min-width: 2.3rem }
  .cell b { font-size: 1.05rem }
  .cell span, .cell small { display: none }
}

@media (max-width: 40rem) {
  .desk-heading { vertical-align: top }

  /* Without a height, a name of several words can run out of its heading and over the rows. */
  .desk-heading > span { height: max-content; max-height: min(7rem, 20vh); margin: 0.35rem auto 0; text-align: start; overflow-wrap: break-word; writing-mode: vertical-rl }
}
