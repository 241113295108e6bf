.revision { display: grid; gap: 0.15rem; max-width: 24rem; padding-block: 0.4rem; font-weight: 400 }
.revision a { font-weight: 600 }
ul { margin: 0; padding: 0; list-style: none }
