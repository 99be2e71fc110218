header { grid-area: stage; place-self: start; position: relative; width: 17.5rem; margin-top: 0.9rem; pointer-events: none; text-shadow: 0 0 0.5rem #000; }
h1 { margin: 0; font: 400 1.65rem/1.15 Georgia, "Times New Roman", serif; }
p { margin: 0; font-size: 0.85rem; line-height: 1.35; }
.tally { margin-top: 0.2rem; color: var(--faint); }
.phase { display: grid; align-content: start; min-height: 3.7rem; margin-top: 0.8rem; }
.phase strong { font-size: 1rem; color: #d9a5ec; transition: color 0.4s; }
.phase-sparking strong, .phase-spreading strong { color: #ffcf87; }
.phase-flaring strong, .phase-steady strong { color: #a9cdff; }
.phase-cooling strong { color: #ff8468; }
.hint { color: #7debce; }
