.seasons { display: grid; grid-template-columns: repeat(3, 1fr); gap: 8px; }
.seasons button { display: grid; justify-content: center; justify-items: center; gap: 0; padding: 10px 4px; border: 2px solid var(--rule); border-radius: 10px; }
.seasons b { font: 700 1.2rem var(--font-heading); }
.seasons [aria-pressed="true"] { border-color: var(--primary-text); background: var(--highlighter); }
