#scroller { overflow-x: auto; }
.sheet { overflow: hidden; background: var(--paper); border: 1px solid var(--border); border-radius: 12px; }

/* The columns are in the ratio of the two pictures' widths, so that their rows line up. */
.layout { display: grid; grid-template-columns: 150fr 880fr; min-width: 760px; padding: 8px 8px 4px 0; user-select: none; }

svg { width: 100%; }
.drawable { cursor: crosshair; }
.now { stroke: var(--dog); stroke-width: 1.5; pointer-events: none; }
