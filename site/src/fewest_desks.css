/* style.css has the rows' look, which the pairs share. */
header { display: flex; flex: 0 0 100%; flex-wrap: wrap; align-items: center; gap: 0.4rem }

/* Most answers come before this shows, so the list doesn't flicker. */
[aria-busy=true] ul { opacity: 0.45; transition: opacity 0.1s 0.15s }
