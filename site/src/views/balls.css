.shadow { fill: #0005; }
.paint { fill: var(--ball); }
text { fill: #000a; font: bold 15px sans-serif; text-anchor: middle; }

.pocketed { opacity: 0.5; transition: transform 0.2s, opacity 0.4s; }
.pocketed > * { scale: 0.7; transition: scale 0.4s; }
