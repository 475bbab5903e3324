.shading { pointer-events: none; }
.taken { fill: var(--foreground); fill-opacity: 0.13; stroke: var(--foreground); stroke-opacity: 0.4; stroke-width: 0.8; }
.open { stroke: var(--dog); stroke-opacity: 0.25; stroke-width: 0.8; }
pattern rect { fill: var(--dog); fill-opacity: 0.04; }
pattern circle { fill: var(--dog); fill-opacity: 0.4; }

.key { display: flex; flex-wrap: wrap; gap: 2px 18px; margin: 0; padding: 2px 14px 10px; font-size: 0.84rem; }
.key li { display: flex; align-items: center; gap: 6px; margin: 0; }
.key svg { width: 24px; height: 16px; outline: 1px solid var(--rule); }
