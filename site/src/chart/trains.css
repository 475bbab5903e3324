polyline { fill: none; stroke: var(--kind); stroke-linecap: round; stroke-linejoin: round; }
.train { cursor: pointer; }
.train text { fill: var(--kind); font-size: 11px; font-weight: 700; text-anchor: middle; }
.line { stroke-width: 2.2; stroke-dasharray: 7 4.5; }
.halo { stroke-width: 15; opacity: 0; }
.train:hover .halo { opacity: 0.1; }
.train.selected .halo { opacity: 0.2; }

.flag { stroke: var(--trouble); stroke-width: 2; pointer-events: none; }
.tie { fill: none; stroke-dasharray: 3 2; }
.pennant { fill: var(--trouble); stroke-linejoin: round; }
