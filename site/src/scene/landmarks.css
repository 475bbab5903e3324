.brick { fill: #b9674a; }
.glass { fill: #56788c; }
.hay { fill: #ecc45a; }
.leaves { fill: var(--leaves); }
.mound { fill: var(--grass); }
.paint { fill: #2c6a4b; }
.red { fill: #b94336; }
.slate { fill: #545b69; }
.stone { fill: #bdb5a3; }
.timber { fill: #6b4c33; }
.water { fill: #6cb0cf; }
.whitewash { fill: #fbf3dc; }

.fruit { stroke: var(--fruit); stroke-width: 7; stroke-linecap: round; }
.ink { fill: none; stroke: #35312e; stroke-width: 2.2; stroke-linejoin: round; }
.reeds { stroke: #55733a; stroke-width: 3; stroke-linecap: round; }
.trim { fill: none; stroke: #fbf3dc; stroke-width: 3.5; stroke-linejoin: round; }
.sails { fill: #efe2bf; stroke: #6b4c33; stroke-width: 2; }

@media (prefers-reduced-motion: no-preference) {
  .sails { animation: turn 14s linear infinite; }
}

@keyframes turn { to { rotate: 360deg; } }
