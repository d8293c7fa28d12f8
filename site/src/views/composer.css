.picker, .draft { display: flex; align-items: center; gap: 0.45rem; }
.picker select { flex: 1; min-width: 0; margin-left: 0.2rem; }
.draft { flex-wrap: wrap; row-gap: 0; }
.draft :global(.rehearsal-marks) { flex-basis: 100%; }
.draft p { flex: 1; line-height: 1.25; }
.draft small { display: block; }

.segmented { display: flex; width: 100%; background: #ddcea6; }
.segmented button { flex: auto; padding-inline: 0.2rem; color: var(--ink); }

.swatch {
  flex: none;
  width: 2rem;
  height: 2rem;
  border-radius: 50%;
  background: radial-gradient(circle at 35% 28%, #fffa, #fff0 38%, #0004) var(--ball);
  color: #000b;
  font: bold 0.8rem/1 sans-serif;
  text-align: center;
  transition: scale 0.15s;
}

.swatch[aria-pressed="false"] { scale: 0.85; }
.swatch[aria-pressed="true"] { box-shadow: 0 0 0 2px #ebdfc0, 0 0 0 4px var(--ink); }
.swatch:hover { scale: 1; }

@media (max-width: 28rem), (max-width: 60rem) and (orientation: landscape) {
  .picker { flex-wrap: wrap; justify-content: space-evenly; row-gap: 0.6rem; }
  .picker select { flex-basis: 100%; margin: 0; }
  .swatch { width: 2.4rem; height: 2.4rem; }
}
