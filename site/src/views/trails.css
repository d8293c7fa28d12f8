polyline { fill: none; stroke: var(--ball); stroke-linecap: round; stroke-linejoin: round; }
