.chalk { --chalk: #ffb3d9; }

polyline { stroke: var(--chalk); stroke-width: 3; stroke-dasharray: 26 3 9 2 15 4; opacity: 0.8; }

text {
  fill: var(--chalk);
  stroke: #2c1636;
  stroke-width: 6;
  stroke-linejoin: round;
  paint-order: stroke;
  font: italic bold 25px var(--font-sans);
  text-anchor: middle;
}

@media (max-width: 52rem) { text { font-size: 34px; } }
