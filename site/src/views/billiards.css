svg {
  display: block;
  width: 100%;
  border-radius: 3.9% / 7%;
  box-shadow: 0 14px 36px #0009;
  outline: none;
  user-select: none;
}

.aiming { cursor: crosshair; touch-action: none; }
.aiming:focus-visible { outline: 2px solid var(--gold); }

.trails { stroke-width: 2.5; opacity: 0.55; }
.wiped { visibility: hidden; }
