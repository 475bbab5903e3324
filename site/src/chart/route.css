.used, .trot, .race, .kennel { pointer-events: none; }
.used { fill: var(--dog); opacity: 0.07; }
.used.wrong { fill: var(--trouble); opacity: 0.2; }

.course { stroke: var(--dog); stroke-width: 20; opacity: 0; cursor: pointer; }
.course:hover { opacity: 0.3; }

.race { stroke: var(--dog); stroke-width: 9; stroke-linecap: round; }
.trot { fill: none; stroke: var(--dog); stroke-width: 3.5; stroke-linecap: round; stroke-dasharray: 0 7; }
.trot.wrong { stroke: var(--trouble); stroke-width: 2.5; stroke-dasharray: none; stroke-linejoin: round; }
.kennel { fill: var(--dog); }
