dl { display: grid; gap: 0.2rem; margin: 0; }
dt, dd { margin: 0; font: inherit; color: inherit; }
.entry { display: grid; grid-template-columns: 1fr auto; }
.entry:last-child { font-weight: 600; }
.bar { grid-column: 1 / -1; display: flex; height: 3px; background: var(--line); }
