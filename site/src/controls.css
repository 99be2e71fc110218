.dyes { display: flex; gap: 0.8rem; padding: 0.25rem; }
.dyes button { width: 1.9rem; height: 1.9rem; min-height: 0; padding: 0; border-radius: 50%; background: currentColor; opacity: 0.7; }
.dyes button[aria-pressed="true"] { opacity: 1; box-shadow: 0 0 0 2px #080914, 0 0 0 4px currentColor, 0 0 1.2rem currentColor; }
.slider { display: flex; align-items: center; gap: 0.6rem; }
.slider input { flex: 1; min-width: 0; }
.slider output { width: 2.4rem; text-align: right; color: var(--faint); }
small { color: var(--faint); }

/* In a narrow panel the buttons give up their padding, so that they stay on one row. */
.timing { display: flex; align-items: center; justify-content: space-between; gap: 0.1rem; }
.timing .segmented { flex: 0 1 9.7rem; flex-wrap: nowrap; min-width: min-content; }
.timing .segmented button { flex: auto; padding-inline: 0.15rem; }
.timing .icon { flex: 0 1 auto; min-width: 1rem; }
