.fewest { display: grid; gap: 0.6rem }
ul { margin: 0; display: grid; gap: 0.4rem; padding: 0; list-style: none }

/* Most answers come before this shows, so the list doesn't flicker. */
[aria-busy=true] ul { opacity: 0.45; transition: opacity 0.1s 0.15s }

li {
  display: flex;
  flex-wrap: wrap;
  align-items: center;
  gap: 0.5rem 0.7rem;
  padding: 0.55rem 0.75rem;
  border: 1px solid var(--primary);
  border-radius: var(--radius);
  background: var(--card);
}

header { display: flex; flex: 0 0 100%; flex-wrap: wrap; align-items: center; gap: 0.4rem }
li > div { flex: 1 1 11rem; overflow-wrap: anywhere }
li b { font-weight: 600 }
li small { display: block }
.markers { display: flex; flex-wrap: wrap; gap: 0.2rem }
