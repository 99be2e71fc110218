dl { display: grid; gap: 0.2rem; margin: 0; }
.bar { grid-column: 1 / -1; display: flex; height: 3px; margin: 0; background: var(--line); }
