.watched rect { fill: var(--highlighter); }
.chosen rect { fill: none; stroke: var(--dog); stroke-width: 2; stroke-dasharray: 6 4; }

.sighting { stroke: var(--kind); stroke-width: 2.5; stroke-linecap: round; stroke-linejoin: round; }
.sighting path { fill: none; }
.sighting .stood { stroke-width: 5; }
.sighting circle { fill: var(--paper); }
