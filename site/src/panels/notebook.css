/* At this width the table's rows become cards. Each takes two lines, and does without its labels. */
@media (max-width: 48rem) {
  .notebook :global {
    tr:has(td + td) {
      display: flex; flex-flow: row wrap; align-items: baseline; gap: 0 0.5em; padding: 6px 0;
      font-size: clamp(12px, 3.6vw, 1rem);
    }
    tr:has(td + td)::after { content: ""; order: 3; width: 100%; }

    td[data-label] {
      display: block; flex: none; align-self: baseline; order: 1;
      width: auto; min-height: 0; margin: 0; padding: 0; font-size: inherit;
    }
    td[data-label]::before { content: none; }
    td[data-label="Day"] { order: 0; color: var(--muted-foreground); }
    td[data-label="Day"]::before { all: unset; content: "Day "; }
    td[data-label="On the chart"] { order: 2; margin-inline-start: auto; }
    td[data-label="Train"], td[data-label="What it did"] { order: 4; }
    button { font-size: inherit; }
  }
}
