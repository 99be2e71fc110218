@import "stet/look";
@palette { color: #8f7bff }

:root {
  --faint: #a3a5c0;
  --line: #ffffff21;
  --heading: 600 0.68rem var(--font-sans);
}

html, body { margin: 0; height: 100%; overflow: hidden; background: #03040a; }

/* The canvas fills the window, and draws the disk in #stage and the light curve in #chart.

   The page has three shapes, and only this file says which window gets which. The container's name
   is the shape, so another file asks for one as in `@container scrolling (width > 0)`. */
main {
  container: side-by-side / inline-size;
  --gutter: 1.5rem;
  /* This leaves the disk itself just over 150 pixels. */
  --least-stage: 162px;
  position: fixed;
  inset: 0;
  display: grid;
  grid-template:
    "caption stage panel" minmax(0, 1fr)
    "chart chart chart" clamp(3rem, 13vh, 8rem)
    / clamp(10rem, 21vw, 18rem) minmax(0, 1fr) clamp(13rem, 32vw, 17.5rem);
  padding: 0.5rem var(--gutter) 1.75rem;
  font-variant-numeric: tabular-nums;
}

#sky { position: absolute; inset: 0; width: 100%; height: 100%; touch-action: none; cursor: crosshair; }
.no-picture canvas { opacity: 0; }
#stage { grid-area: stage; position: relative; display: grid; place-items: center; pointer-events: none; }
#chart { grid-area: chart; pointer-events: none; }

/* This has to be read over a flare's last picture, and over the logbook. */
#waiting { z-index: 1; max-width: 17rem; margin: 0; padding: 0.5rem 0.75rem; border: 1px solid var(--line); border-radius: 0.7rem; background: #090a17; font-size: 0.8rem; text-align: center; }

aside {
  grid-area: panel;
  align-self: start;
  position: relative;
  display: grid;
  grid-template-columns: minmax(0, 1fr);
  gap: 0.7rem;
  max-height: calc(100% - 1.9rem);
  margin-top: 0.4rem;
  padding: 0.6rem 0.9rem 0.9rem;
  overflow-y: auto;
  scrollbar-width: thin;
  border: 1px solid #ffffff14;
  border-radius: 0.7rem;
  background: #070814c4;
  font-size: 0.8rem;
}

aside section { display: grid; align-content: start; gap: 0.3rem; }
aside .buttons { grid-template-columns: minmax(0, 1fr); }
aside label { font-size: inherit; font-weight: 400; }
aside h2, #chart figcaption { margin: 0; font: var(--heading); letter-spacing: 0.09em; text-transform: uppercase; color: var(--faint); }

/* In a tall or narrow window the panel goes below the disk, and scrolls. */
@media (max-aspect-ratio: 6/5), (width < 36.5rem) {
  main {
    container-name: stacked;
    --gutter: 0.6rem;
    grid-template:
      "caption" auto
      "stage" minmax(var(--least-stage), 1fr)
      "panel" minmax(0, min(27vh, 19rem))
      "chart" clamp(3rem, 10vh, 7rem)
      / minmax(0, 1fr);
  }

  aside { grid-template-columns: repeat(auto-fit, minmax(14rem, 1fr)); column-gap: 1.5rem; }
}

/* In a small one the whole page scrolls, canvas and all. A finger on the canvas pours, so the chart
   takes touches for itself, to scroll by. */
@media (width < 36.5rem) and (height < 40rem) {
  html, body { height: auto; overflow: visible; }

  main {
    container-name: scrolling;
    position: relative;
    grid-template:
      "caption" auto
      "stage" max(var(--least-stage), 45vh)
      "chart" 4.7rem
      "panel" auto
      / minmax(0, 1fr);
    padding-bottom: var(--gutter);
  }

  #chart { margin-top: 1.2rem; pointer-events: auto; }
  aside { max-height: none; margin-top: 1.75rem; }
}

dialog { width: min(38rem, 94vw); max-width: none; background: #0e0f20; }
