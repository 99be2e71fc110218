p, li { font-size: 0.9rem; color: inherit; }
h2 { outline: none; }
h3 { margin: 1rem 0 0.3rem; font-size: 1rem; }
