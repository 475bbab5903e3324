.findings { display: grid; gap: 8px; }
.finding {
  --tone: var(--trouble);
  display: grid; justify-items: start; gap: 4px; padding: 9px 12px; font-size: 0.84rem; line-height: 1.4;
  background: color-mix(in srgb, var(--tone) 7%, var(--paper));
  border: 1px solid color-mix(in srgb, var(--tone) 40%, transparent); border-radius: 12px;
}
h3 { display: flex; align-items: center; gap: 6px; margin: 0; color: var(--tone); font: 700 1rem var(--font-heading); }
p { margin: 0; }
.wait { --tone: var(--dog); }

/* The look's button is as dark as a card is, so these have an edge and a fill of their own. */
button { margin-top: 2px; border: 1px solid var(--tone); background: color-mix(in srgb, var(--tone) 14%, var(--paper)); }
button:hover { background: color-mix(in srgb, var(--tone) 26%, var(--paper)); }
