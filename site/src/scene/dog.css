.dog { fill: #27252a; }
.white { fill: #fffdf6; }
text { font: 700 14px var(--font-heading); text-anchor: middle; }

@media (prefers-reduced-motion: no-preference) {
  .tail { animation: wag 0.45s ease-in-out infinite alternate; }
  .barking .tail { animation-duration: 0.12s; }
  .barking .body, .racing .body { animation: bound 0.17s ease-out infinite alternate; }
  .trotting .leg { --stride: 28deg; animation: stride 0.2s ease-in-out infinite alternate; }
  .racing .leg { --stride: 62deg; animation: stride 0.17s ease-in-out infinite alternate; }
  .trotting .leg.offbeat, .racing .leg.front { animation-direction: alternate-reverse; }
  .racing .leg.offbeat { animation-delay: -0.04s; }
}

@keyframes wag { from { rotate: -6deg; } to { rotate: 20deg; } }
@keyframes bound { to { translate: 0 -5px; } }
@keyframes stride { from { rotate: calc(-1 * var(--stride)); } to { rotate: var(--stride); } }
