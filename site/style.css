@import "stet/look";
@palette { color: #8f7bff }

:root {
  --faint: #9a9cb8;
  --line: #ffffff21;
  --heading: 600 0.68rem var(--font-sans);
}

html, body { margin: 0; height: 100%; overflow: hidden; background: #03040a; }

/* The canvas fills the window, and draws the disk in #stage and the light curve in #chart. */
main {
  position: fixed;
  inset: 0;
  display: grid;
  grid-template: "stage" minmax(0, 1fr) "chart" clamp(3rem, 13vh, 8rem) / minmax(0, 1fr);
  padding: 0.5rem 1.5rem 1.75rem;
  font-variant-numeric: tabular-nums;
}

#sky { position: fixed; inset: 0; width: 100%; height: 100%; touch-action: none; cursor: crosshair; }
#stage { grid-area: stage; position: relative; display: grid; place-items: center; pointer-events: none; }
#chart { grid-area: chart; pointer-events: none; }

aside { grid-area: stage; place-self: start end; position: relative; display: grid; gap: 0.7rem; width: 17.5rem; margin-top: 0.4rem; padding: 0.6rem 0.9rem 0.9rem; border: 1px solid #ffffff14; border-radius: 0.7rem; background: #070814c4; font-size: 0.8rem; }
aside section { display: grid; gap: 0.3rem; }
aside h2 { margin: 0; font: var(--heading); letter-spacing: 0.09em; text-transform: uppercase; color: var(--faint); }
aside label { font-size: inherit; font-weight: 400; }
