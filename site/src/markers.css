.marker {
  display: inline-grid;
  place-items: center;
  flex: none;
  width: 1.75rem;
  height: 1.75rem;
  border: 1.5px solid var(--muted-foreground);
  border-radius: 50%;
  font-size: 0.8rem;
  font-weight: 650;
}

.marker.desk { border: 0; border-radius: 0.4rem; background: var(--primary); color: var(--primary-foreground) }

.labeled { display: flex; flex: 1; align-items: center; gap: 0.7rem; min-width: 0; text-align: start }
.labeled b { display: block; font-weight: 550; overflow-wrap: anywhere }
.labeled small { display: block; color: var(--muted-foreground); font-weight: 400 }
