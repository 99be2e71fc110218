figure { position: relative; margin: 0 1.7rem 0 0; border-bottom: 1px solid var(--line); font-size: 0.7rem; color: var(--faint); }
figcaption { position: absolute; top: -1.2rem; right: -1.7rem; }
span { position: absolute; white-space: nowrap; }
.level { left: 0; right: -1.7rem; border-bottom: 1px dashed var(--line); text-align: right; }
.day { top: 100%; right: calc(-1.7rem - var(--gutter)); height: 1.15rem; border-left: 1px solid var(--line); container-type: inline-size; }
.day span { top: 0.15rem; left: 0.3rem; }
.peak { translate: -50% -0.1rem; color: #bcd6ff; }

/* A day's box reaches to the side of the window, and its name waits until there's room for it. */
@container (width < 3.4rem) {
  .day span { display: none; }
}

/* The days are only about 45 pixels apart here. */
@media (width < 22rem) {
  .day span { left: 0.1rem; font-size: 0.6rem; }
}
