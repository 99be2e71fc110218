dl { display: grid; gap: 0.2rem; margin: 0; }
dt, dd { margin: 0; font: inherit; color: inherit; }
.entry { display: grid; grid-template-columns: 1fr auto; column-gap: 0.5rem; }
.amount { white-space: nowrap; }
.entry:last-child { font-weight: 600; }
.bar { grid-column: 1 / -1; display: flex; height: 3px; background: var(--line); }

/* Bold letters are wider, and would put the total's point out of line. An outline takes no room. */
.entry:last-child .amount { font-weight: 400; -webkit-text-stroke: 0.025em; }
