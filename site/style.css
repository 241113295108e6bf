@import "stet/look";

/* The build works out the colors for light and dark from this one. */
@palette { color: #1d5c8f; gray: cool }

.sign-in { width: min(24rem, 100% - 2rem); margin: 10vh auto 2rem }
.sign-in-again .sign-in { width: 100%; margin: 0 }
.signed-out { visibility: hidden }
.sign-in-again { width: 26rem; border: 0; background: none; box-shadow: none }
.sign-in-again[open] { display: grid; gap: 1rem }
.sign-in-again > .row { order: -1 }
.sign-in-again::backdrop { background: var(--background) }

.emblem { width: 2.75rem; height: 2.75rem; color: var(--primary-text) }
.short-form { max-width: 28rem }
.account-link { text-decoration: none }
.hint { margin-block-start: -0.6rem; color: var(--muted-foreground) }

/* A name or a note may be one long word. */
main :is(h1, h2, p, li, .notes td), dialog { overflow-wrap: anywhere }

/* On a tablet, the bar has no room for the app's name or the links' icons. */
@media (48rem <= width < 70rem) {
  .brand > span, .shell > header > nav svg { display: none }
}

/* Each kind of view has a color for its text and lines, and a paler one to go behind them. */
.seated { --ink: light-dark(#11613a, #86e3b0); --wash: light-dark(#d5f2e1, #14392a) }
.standing { --ink: light-dark(#7a4e00, #f7cf72); --wash: light-dark(#fdeec2, #41330f) }
.hidden { --ink: light-dark(#a3202b, #ffa5a8); --wash: light-dark(#fcdfdf, #481d22) }
.untested { --ink: var(--muted-foreground); --wash: transparent }
.badge.sight { background: var(--wash); color: var(--ink) }
.stats.tally { grid-template-columns: repeat(3, 1fr) }

/* The night lists its pairs and its suggestions alike, with a row for each set of desks. */
.pairs, .fewest { display: grid; gap: 0.6rem }
.staffings { display: grid; gap: 0.4rem; margin: 0; padding: 0; list-style: none }

.staffings > li {
  display: flex;
  flex-wrap: wrap;
  align-items: center;
  gap: 0.5rem 0.7rem;
  padding: 0.55rem 0.75rem;
  border: 1px solid var(--border);
  border-radius: var(--radius);
}

.staffings > :is(.best, .suggested) { border-color: var(--primary); background: var(--card) }
.staffings > li > div { flex: 1 1 11rem; overflow-wrap: anywhere }
.staffings b { font-weight: 600 }
.staffings small { display: block }
.staffings .markers { display: flex; flex-wrap: wrap; gap: 0.2rem }

/* A screen's lists, with the plan of the airfield staying in view beside them. */
.beside-plan { display: grid; grid-template-columns: minmax(0, 1fr); gap: 1.5rem 2rem; align-items: start }
.beside-plan > .stack { gap: 1.5rem }

@media (min-width: 62rem) {
  .beside-plan { grid-template-columns: minmax(0, 1fr) minmax(0, 1fr) }
  .beside-plan.small-plan { grid-template-columns: minmax(0, 1fr) 36% }
  .beside-plan > figure { position: sticky; top: 4.5rem }
}
