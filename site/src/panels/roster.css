.roster { display: grid; grid-template-columns: repeat(3, 1fr); gap: 6px; }
.roster button {
  display: grid; justify-items: center; justify-content: center; gap: 0; padding: 5px 2px; line-height: 1.3;
  border: 1px solid color-mix(in srgb, var(--kind) 45%, transparent); border-radius: 8px;
}
.roster button:hover { background: color-mix(in srgb, var(--kind) 12%, transparent); }
.kind { display: flex; align-items: center; gap: 2px; }
