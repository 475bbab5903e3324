line { stroke: var(--rule); stroke-width: 0.6; }
line.major { stroke: var(--heavy-rule); stroke-width: 1.1; }

text { fill: var(--muted-foreground); font: 13px var(--font-heading); text-anchor: end; }
text.major { fill: var(--foreground); font-weight: 700; }
text.hour { fill: var(--foreground); text-anchor: middle; }

.places { position: sticky; left: 0; z-index: 1; width: 100%; background: var(--paper); }
.track { fill: none; stroke: var(--foreground); stroke-width: 2; stroke-linecap: round; }
circle { fill: var(--paper); stroke: var(--foreground); stroke-width: 1.5; }
