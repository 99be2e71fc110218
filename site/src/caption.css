header { grid-area: caption; position: relative; max-width: 18rem; margin-top: 0.9rem; pointer-events: none; text-shadow: 0 0 0.4rem #000, 0 0 0.8rem #000; }
h1 { margin: 0; font: 400 clamp(1.2rem, 2.2vw, 1.65rem)/1.15 Georgia, "Times New Roman", serif; }
p { margin: 0; font-size: 0.85rem; line-height: 1.35; }
.tally { margin-top: 0.2rem; color: var(--faint); }
.phase { display: grid; align-content: start; min-height: 3.8rem; margin-top: 0.8rem; }
.phase strong { font-size: 1rem; color: #d9a5ec; transition: color 0.4s; }
.phase-hot_patch strong, .phase-heat_front strong, .phase-simmering strong { color: #ffcf87; }
.phase-flare strong, .phase-stuck_hot strong { color: #a9cdff; }
.phase-cooling strong { color: #ff8468; }
.hint { margin-top: 0.3rem; color: #7debce; }
.hint.done { visibility: hidden; }

/* In a narrow window, the companion has the top right corner, and the lower the window, the nearer
   it is to the middle. There's room for three lines, so that a long sentence can't jolt the disk. */
@media (max-width: 32rem) {
  header { max-width: min(18rem, 60vw, 50vw + 14vh - 4rem); }
  .phase { min-height: 5rem; }
}

/* In a low window, the companion is just below the caption, so the hint goes under the companion. */
@media (max-height: 44rem) {
  @container side-by-side (width > 0) {
    header { margin-top: 0; }
    .phase { min-height: 0; margin-top: 0.3rem; }
    .hint { position: absolute; bottom: 1rem; }
    :global(main:has(#logbook)) .hint { visibility: hidden; }
  }
}

/* Where the page scrolls, the words make room for the disk, and a finger on them scrolls. */
@container scrolling (width > 0) {
  header { max-width: min(18rem, 50vw + 8vh); margin-top: 0; pointer-events: auto; }
}

/* In a very low window, the companion needs the sentence's room too. */
@media (max-height: 32rem) {
  .phase { min-height: 0; margin-top: 0.3rem; }
  .phase span { display: none; }
}
