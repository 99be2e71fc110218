.term { display: grid; grid-template-columns: 1fr auto; column-gap: 0.5rem; }
.term:last-child { font-weight: 600; }
dt, dd { margin: 0; font: inherit; color: inherit; }
dt { white-space: normal; }
.amount { white-space: nowrap; }

/* Bold letters are wider, and would put the total's point out of line. An outline takes no room. */
.term:last-child .amount { font-weight: 400; -webkit-text-stroke: 0.025em; }
