/* The logbook lies over the caption and the stage, and takes no room from them, since the gas would
   land elsewhere if the companion had to move. */
#logbook {
  --background: #090a17;
  --logbook-top: 0rem;
  grid-area: caption / caption / stage / stage;
  position: absolute;
  top: var(--logbook-top);
  left: 0;
  display: grid;
  grid-template-columns: minmax(0, 1fr);
  grid-auto-rows: max-content;
  gap: 0.3rem;
  box-sizing: border-box;
  width: min(26rem, 100%);
  max-height: min(100% - var(--logbook-top) - 1.5rem, 100dvh - 1rem);
  padding: 0 0.7rem 0.7rem;
  scroll-margin: 0.5rem;
  scroll-padding-top: 1.6rem;
  overflow-y: auto;
  scrollbar-width: thin;
  border: 1px solid #ffffff14;
  border-radius: 0.7rem;
  background: var(--background);
  font-size: 0.8rem;
}

/* In a large window it begins below the caption. */
@media (width >= 64rem) and (height > 44rem) {
  #logbook { --logbook-top: 11.5rem; }
}

.top { display: flex; align-items: center; gap: 0.3rem; margin-top: 0.5rem; }
h2 { flex: 1; margin: 0; font-size: 1rem; }
h3 { margin: 0.4rem 0 0; font: var(--heading); letter-spacing: 0.09em; text-transform: uppercase; color: var(--faint); }
p { margin: 0; color: var(--faint); }

/* The logbook scrolls as a whole, and a table's headings stay at its top. */
#logbook :global(:is(#gaps, #flares)) { overflow: visible; }

/* The tables are tight enough for a phone, so that gaps can be compared down a column there too. */
#logbook :global(table) { font-size: inherit; }
#logbook :global(:is(th, td)) { height: auto; padding: 0.15rem 0.2rem; font-size: inherit; vertical-align: baseline; }
#logbook :global(tr) { --row-background: var(--background); }
.flare button { height: 1.5rem; min-height: 0; gap: 0.1rem; padding: 0 0.3rem 0 0; font-size: inherit; }
em { display: block; font-size: 0.7rem; font-style: normal; white-space: normal; }
.under-way { color: #ffcf87; }
.poured { color: #7debce; }

dl { display: block; margin: 0 0 0.2rem; }
