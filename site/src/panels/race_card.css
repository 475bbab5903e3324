.rules, .snag { font-size: 0.84rem; line-height: 1.4; }
.snag { color: var(--trouble); }
label { display: flex; align-items: center; gap: 4px; font-size: 0.8rem; }
label span { flex: 0 0 7.8rem; }
select { min-width: 0; height: auto; min-height: 28px; padding: 2px 24px 2px 6px; font-size: 0.8rem; }
