.zenith { stop-color: var(--zenith); }
.haze { stop-color: var(--haze); }
.far-hills { fill: color-mix(in srgb, var(--hills) 45%, var(--zenith)); opacity: 0.6; }
.near-hills { fill: var(--hills); }
.grass { fill: var(--grass); }

.fence { stroke: #f4ecd8; stroke-width: 2; }
.fence.posts { stroke-width: 17; stroke-dasharray: 3 27; }

.ballast { fill: none; stroke: #b3a792; stroke-width: 10; }
.sleepers { fill: none; stroke: #66492f; stroke-width: 4; stroke-dasharray: 8 10; }
.rail { fill: none; stroke: #4b4d52; stroke-width: 2.5; }

.lane { stroke: #e3d2a2; stroke-width: 14; stroke-linecap: round; }
.sign path { stroke: #5a4330; stroke-width: 4; }
.sign rect { fill: #22593f; stroke: #fbf3dc; stroke-width: 1.5; }
.sign text { fill: #fbf3dc; font: 700 14px var(--font-heading); text-anchor: middle; }
