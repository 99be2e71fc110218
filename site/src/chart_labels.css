figure { position: relative; margin: 0 1.7rem 0 0; border-bottom: 1px solid var(--line); font-size: 0.7rem; color: var(--faint); }
figcaption { position: absolute; bottom: 100%; left: 0; right: -1.7rem; display: flex; flex-wrap: wrap; justify-content: end; align-items: baseline; gap: 0 0.4rem; padding-bottom: 0.35rem; border-bottom: 1px solid #6fd06f33; white-space: nowrap; }
b { font-weight: inherit; }
.shine::before, .held::before { content: ""; display: inline-block; width: 1rem; margin-right: 0.25rem; vertical-align: middle; border-top: 2px solid #cf95e1; }
.held { margin-left: 0.2rem; }
.held::before { border-top: 2px dashed; }
.held, .scale { color: #6fd06f; }
.scale { font-weight: 400; letter-spacing: 0; text-transform: none; }
span { position: absolute; white-space: nowrap; }
.level { left: 0; right: -1.7rem; border-bottom: 1px dashed var(--line); text-align: right; }
.day { top: 100%; right: calc(-1.7rem - var(--gutter)); height: 1.15rem; border-left: 1px solid var(--line); container-type: inline-size; }
.day span { top: 0.15rem; left: 0.3rem; }

/* The gas in the disk falls just as a flare peaks, so its line has to pass behind the label. */
.peak { translate: -50% -0.2rem; padding: 0 0.1rem; line-height: 1.15; border-radius: 0.2rem; background: #010104; color: #bcd6ff; }

/* This is measured, to find how much room a peak's label needs. */
#digit { width: 1ch; height: 1.15em; }

/* A day's box reaches to the side of the window, and its name waits until there's room for it. */
@container (width < 3.4rem) {
  .day span { display: none; }
}

/* The days are only about 45 pixels apart here. */
@media (width < 22rem) {
  .day span { left: 0.1rem; font-size: 0.6rem; }
}
