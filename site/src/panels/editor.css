.times { display: grid; grid-template-columns: 1fr auto auto; align-items: center; gap: 2px 6px; font-size: 0.84rem; }
.times small { color: var(--muted-foreground); line-height: 1; text-align: center; }
.standing { color: var(--tone); }
.place { grid-column: 1; white-space: nowrap; }
.arrives { grid-column: 2; }
.leaves { grid-column: 3; }

.stepper { display: flex; align-items: center; border-radius: 6px; background: color-mix(in srgb, var(--kind) 9%, transparent); font-variant-numeric: tabular-nums; }
.stepper button { display: grid; place-content: center; width: 25px; height: 24px; border-radius: 6px; color: var(--kind); touch-action: manipulation; }
.stepper.fixed { padding-inline: 25px; min-height: 24px; background: none; }
.stepper button:hover { background: color-mix(in srgb, var(--kind) 20%, transparent); }

.panel > button { border: 1px solid color-mix(in srgb, var(--kind) 60%, transparent); }

@media (pointer: coarse) and (max-width: 1000px) {
  .stepper button { width: 32px; height: 36px; }
  .stepper.fixed { padding-inline: 32px; min-height: 36px; }
}
