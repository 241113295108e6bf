.desks, .points { padding: 0; list-style: none }
.desks { display: grid; grid-template-columns: repeat(auto-fill, minmax(17rem, 1fr)); gap: 1rem }
.desks a { color: inherit; text-decoration: none }
.desks a:hover { border-color: var(--primary) }

/* Cards that are side by side keep their names and bars level, however many have tried one. */
.desks li, .desks a { display: grid; grid-row: span 3; grid-template: subgrid / minmax(0, 1fr) }
.tried-by { margin-block-start: -0.6rem }

.back { display: flex; align-items: center; gap: 0.3rem; width: fit-content; text-decoration: none }
.progress { display: grid; gap: 0.3rem; min-width: 11rem }
.progress progress { width: 100% }

/* Someone who is far down the list still has to learn that the layout has changed. It's in the
   list's column, so that it never covers the plan. */
.pinned { position: sticky; top: 4rem; z-index: 1 }
