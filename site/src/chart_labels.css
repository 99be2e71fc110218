figure { position: relative; margin: 0 1.7rem 0 0; border-bottom: 1px solid var(--line); font-size: 0.7rem; color: var(--faint); }
figcaption { position: absolute; top: -1.2rem; right: -1.7rem; }
span { position: absolute; white-space: nowrap; }
.level { left: 0; right: -1.7rem; border-bottom: 1px dashed var(--line); text-align: right; }
.day { top: 100%; padding: 0.15rem 0.3rem 0; border-left: 1px solid var(--line); }
.peak { translate: -50% -0.1rem; color: #bcd6ff; }
