.won { color: var(--true); }
.lost { color: var(--false); }

.other-shots { display: flex; flex-wrap: wrap; gap: 0.5rem; }
.other-shots button { flex: auto; }
