.bones { display: flex; justify-content: center; gap: 8px; color: var(--rule); }
.bones :global(svg) { width: 44px; height: 44px; stroke-width: 1.4; }
.earned { color: #96570f; }
.earned :global(svg) { fill: #f6d77a; }
