.watched rect { fill: var(--highlighter); }
.chosen rect { fill: none; stroke: var(--dog); stroke-width: 2; stroke-dasharray: 6 4; }

.sighting { cursor: pointer; stroke: var(--kind); stroke-width: 2.5; stroke-linecap: round; stroke-linejoin: round; }
.sighting path { fill: none; }
.sighting .stood { stroke-width: 5; }
.sighting circle { fill: var(--paper); }
.sighting .reach { fill: var(--kind); stroke: none; opacity: 0.14; }
.sighting:hover .reach { opacity: 0.35; }

/* Once a sighting has its train, a press goes through it to the train. */
.explained { pointer-events: none; }
.explained circle { fill: var(--kind); scale: 0.75; }
.explained .reach { display: none; }
