.help { width: 38rem; }
h2 { outline: none; }
h3 { font: 700 1.15rem var(--font-heading); }
ul { margin-top: 4px; }
