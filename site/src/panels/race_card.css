.rules, .snag, label { font-size: 0.84rem; line-height: 1.4; }
.snag { color: var(--trouble); }
label { grid-template-columns: 8.3rem minmax(0, 1fr); align-items: center; gap: 4px; }
select { height: auto; min-height: 28px; padding-block: 2px; padding-left: 6px; font-size: 0.8rem; }
