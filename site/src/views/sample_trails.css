path { fill: none; stroke: var(--ball); stroke-width: 1.3; }

.batch { animation: untried 1ms backwards; }

@keyframes untried { from { visibility: hidden; } }
