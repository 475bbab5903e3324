.findings { display: grid; gap: 8px; }
.finding {
  --tone: var(--trouble);
  display: grid; justify-items: start; gap: 4px; padding: 9px 12px; font-size: 0.84rem; line-height: 1.4;
  background: color-mix(in srgb, var(--tone) 7%, var(--paper));
  border: 1px solid color-mix(in srgb, var(--tone) 40%, transparent); border-radius: 12px;
}
h3 { display: flex; align-items: center; gap: 6px; margin: 0; color: var(--tone); font: 700 1rem var(--font-heading); }
p { margin: 0; }
.clue { --tone: var(--dog); }
