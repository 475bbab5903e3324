.livery { fill: var(--kind); }
.iron { fill: #2c2b30; }
.brass { fill: #e9bd4f; }
.window { fill: #fdf2cc; }
.wheel { stroke: #a9a7a2; stroke-width: 1.4; }
.steam { fill: white; opacity: 0; }

@media (prefers-reduced-motion: no-preference) {
  .steam { --drift: -8px; animation: puff 0.9s linear infinite; }
  .moving .steam { --drift: -130px; }
  .moving .wheel { animation: roll 0.5s linear infinite; }
}

@keyframes puff { from { opacity: 0.95; } to { translate: var(--drift) -38px; scale: 2.8; } }
@keyframes roll { to { rotate: 360deg; } }
