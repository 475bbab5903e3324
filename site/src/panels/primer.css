svg { width: 100%; max-width: 320px; }
path { fill: none; stroke: var(--kind); stroke-width: 2.5; stroke-linecap: round; stroke-linejoin: round; }
.siding { stroke: var(--heavy-rule); stroke-width: 1; }
text { fill: var(--kind, var(--muted-foreground)); font: italic 13px var(--font-heading); }
p { font-size: 0.84rem; line-height: 1.4; }
