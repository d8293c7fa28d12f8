.tally, strong { display: flex; align-items: center; white-space: nowrap; }
.tally { gap: 1.1rem; color: var(--mist); }
strong { gap: 0.4rem; color: var(--gold); font-size: 1.25rem; }
