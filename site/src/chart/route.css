.used, .trot, .race, .kennel { pointer-events: none; }
.used { fill: var(--dog); opacity: 0.07; }
.used.wrong { fill: var(--trouble); opacity: 0.2; }

.courses path { stroke: var(--dog); opacity: 0; cursor: pointer; }
.courses:hover .pointed { opacity: 0.3; }

/* Of the miles that have a name, only the one that a click would pick can be under the pointer. */
.course:not(.pointed) { pointer-events: none; }

.race { stroke: var(--dog); stroke-width: 9; stroke-linecap: round; }
.trot { fill: none; stroke: var(--dog); stroke-width: 3.5; stroke-linecap: round; stroke-dasharray: 0 7; }
.trot.wrong { stroke: var(--trouble); stroke-width: 2.5; stroke-dasharray: none; stroke-linejoin: round; }
.kennel { fill: var(--dog); }
