/* His feet hang over the table's rail. */
svg {
  --hide: #4c8a48;
  --dark-hide: #2f6238;
  --belly: #c9d08a;
  --outline: #12301f;
  position: relative;
  z-index: 2;
  display: block;
  width: 100%;
  overflow: visible;
  pointer-events: none;
  stroke-linecap: round;
  stroke-linejoin: round;
}

.hide { fill: var(--hide); stroke: var(--outline); stroke-width: 2.5; }
.spike { fill: var(--dark-hide); stroke: var(--outline); stroke-width: 2; }
.belly { fill: var(--belly); }
.claws { fill: var(--cream); stroke: var(--outline); }

.scale { fill: var(--dark-hide); transition: fill 0.4s; animation: untried 0.3s backwards; }
.lit { fill: var(--gold); }

@keyframes untried { from { fill: var(--dark-hide); } }
