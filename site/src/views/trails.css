polyline { fill: none; stroke: var(--ball); stroke-linecap: round; stroke-linejoin: round; }

circle { fill: #1d0f25; stroke: var(--gold); }
text { fill: var(--gold); font: bold 12px sans-serif; text-anchor: middle; }

.ripple { fill: none; animation: ripple 0.6s ease-out; }

@keyframes ripple { to { scale: 4; opacity: 0; } }
