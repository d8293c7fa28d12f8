svg { display: block; width: 100%; user-select: none; border-radius: 3.9% / 7%; box-shadow: 0 14px 36px #0009; }

.shadow { fill: #0005; }
.paint { fill: var(--ball); }
.ball text { fill: #000a; font: bold 15px sans-serif; text-anchor: middle; }
