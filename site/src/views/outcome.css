.won { color: var(--true); }
.lost { color: var(--false); }
