.plot { position: relative; padding-top: 1.1rem; }
canvas { display: block; width: 100%; height: 4.6rem; border-radius: 0.3rem; }

/* A dot can be anywhere on the canvas, so the labels stand above it, at the tops of their lines. */
.threshold { position: absolute; top: 0; padding-inline: 0.3rem 0; font-size: 0.7rem; line-height: 1.1rem; color: #c9cbe0; white-space: nowrap; }
.threshold::after { content: ""; position: absolute; top: 0; left: 0; height: 5.7rem; border-left: 1px dashed #ffffff55; }
.lower { translate: -100%; padding-inline: 0 0.3rem; }
.lower::after { left: auto; right: 0; }
