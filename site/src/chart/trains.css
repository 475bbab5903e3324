polyline { fill: none; stroke: var(--kind); stroke-linecap: round; stroke-linejoin: round; }
.train, .handle { cursor: pointer; }
.train text { fill: var(--kind); font-size: 11px; font-weight: 700; text-anchor: middle; }
.leader { fill: none; stroke: var(--kind); stroke-width: 1.2; stroke-linecap: round; }
.line { stroke-width: 2.2; stroke-dasharray: 7 4.5; }
.halo { stroke-width: 15; opacity: 0; }
:global(.trains:hover) .pointed .halo { opacity: 0.1; }
.train.selected .halo { opacity: 0.2; }
.stationmasters_ink { pointer-events: none; }
.stationmasters_ink .line, .players_ink .line { stroke-width: 2.8; stroke-dasharray: none; }

/* Dashes that are this short and this wide are ticks across the line. */
.ticks { stroke-width: 10; stroke-dasharray: 1.8 22; stroke-dashoffset: -11; stroke-linecap: butt; }

.standing {
  fill: var(--tone); font: 700 14px var(--font-heading); text-anchor: middle; pointer-events: none;
  stroke: var(--paper); stroke-width: 3; stroke-linejoin: round; paint-order: stroke;
}

.flag { stroke: var(--trouble); stroke-width: 2; pointer-events: none; }
.tie { fill: none; stroke-dasharray: 3 2; }
.pennant { fill: var(--trouble); stroke-linejoin: round; }

.clash-zone { fill: var(--trouble); fill-opacity: 0.2; stroke: var(--trouble); pointer-events: none; }

.question-mark { pointer-events: none; }
.question-mark circle { fill: none; stroke: var(--dog); stroke-width: 1.6; stroke-dasharray: 2 2.7; }
.question-mark text { fill: var(--dog); font: 700 16px var(--font-heading); }

.handle.pointed { cursor: ew-resize; }
.handle path { fill: var(--paper); stroke: var(--kind); stroke-width: 2; stroke-linejoin: round; }
:global(.trains:hover) .handle.pointed path { fill: var(--kind); }
