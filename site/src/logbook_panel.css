#logbook { display: grid; grid-template-columns: minmax(0, 1fr); grid-auto-rows: max-content; gap: 0.3rem; padding: 0 0.7rem 0.7rem; scroll-padding-top: 1.6rem; }
.top { display: flex; align-items: center; gap: 0.3rem; margin-top: 0.5rem; }
h2 { flex: 1; margin: 0; font-size: 1rem; }
h3 { margin: 0.4rem 0 0; font: var(--heading); letter-spacing: 0.09em; text-transform: uppercase; color: var(--faint); }
p { margin: 0; color: var(--faint); }

/* The logbook scrolls as a whole, and a table's headings stay at its top. */
#logbook :global(:is(#gaps, #flares)) { overflow: visible; }

/* The tables are tight enough for a phone, so that gaps can be compared down a column there too. */
#logbook :global(table) { font-size: inherit; }
#logbook :global(:is(th, td)) { height: auto; padding: 0.15rem 0.2rem; font-size: inherit; vertical-align: baseline; }
#logbook :global(tr) { --row-background: var(--background); }
.flare button { height: 1.5rem; min-height: 0; gap: 0.1rem; padding: 0 0.3rem 0 0; font-size: inherit; }
em { display: block; font-size: 0.7rem; font-style: normal; white-space: normal; }
.under-way { color: #ffcf87; }
.poured { color: #7debce; }

dl { display: block; margin: 0 0 0.2rem; }
dl div { display: flex; justify-content: space-between; gap: 0.5rem; }
dl div:last-child { font-weight: 600; }
dt, dd { margin: 0; font: inherit; color: inherit; }
dt { white-space: normal; }
dd { white-space: nowrap; }

/* As in the ledger, the total is thickened by an outline, so that its point stays in line. */
dl div:last-child dd { font-weight: 400; -webkit-text-stroke: 0.025em; }
