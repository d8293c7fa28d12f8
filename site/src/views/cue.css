.guide { stroke-dasharray: 0.1 8; stroke-width: 3.5; }
.ghost-ball { fill: none; stroke: var(--ball); stroke-dasharray: none; stroke-width: 1.5; opacity: 0.7; }
.bearing { stroke: var(--gold); opacity: 0.7; }
