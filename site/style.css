@import "stet/look";

@palette { color: #2f6b3c; gray: warm }

:root {
  color-scheme: dark;
  --font-sans: "Iowan Old Style", "Palatino Linotype", Palatino, Georgia, "Liberation Serif", serif;
  --font-heading: var(--font-sans);
  --font-size: 1.0625rem;
  --radius: 8px;
  --night: #0b1d1e;
  --cream: #f7eed8;
  --mist: #a9c4b8;
  --gold: #f6c957;
}

body {
  min-height: 100dvh;
  background: radial-gradient(70rem 42rem at 36% 34%, #1f4a42, transparent) var(--night);
}

p, h1, h2, ol, ul, li { margin: 0; }
h1 { color: var(--cream); font-size: clamp(1.3rem, 5vw, 1.9rem); letter-spacing: 0; }
h1 em { color: var(--gold); }

/* Anything that belongs to a ball has that ball's name as a class. */
.white { --ball: #fbf6e9; }
.red { --ball: #f4533f; }
.blue { --ball: #4ea3ff; }
.green { --ball: #5ed36a; }

.page {
  padding: 0.75rem 1.5rem 1rem;
  background: none;
  display: grid;
  /* The table is as large as it can be while the whole scene fits the window's height. */
  grid-template-columns: minmax(0, max(36rem, (100dvh - 17.8rem) * 1.36)) 26rem;
  justify-content: center;
  align-items: start;
  gap: 0.4rem 1.5rem;
}

.page > header { grid-column: 1 / -1; display: flex; align-items: center; gap: 0 1rem; }
.page > header h1 { flex: auto; }
.tools { display: flex; flex-wrap: wrap; justify-content: center; }
/* The table stays in sight beside a long slip. */
.scene { position: sticky; top: 0; }
.dealings { display: grid; grid-template-columns: minmax(0, 1fr); gap: 0.7rem; }

.paper {
  --ink: #2b2415;
  --faded-ink: #655838;
  --true: #27703a;
  --false: #b02e1e;
  --rule: #d9c9a0;
  --secondary: #d8c592;
  background: var(--cream);
  color: var(--ink);
}

dialog.paper { width: 38rem; max-width: calc(100vw - 1rem); }

.paper small, .hint { color: var(--faded-ink); font-size: 0.92rem; line-height: 1.3; }

.controls { display: grid; grid-template-columns: minmax(0, 1fr); gap: 0.5rem; padding: 0.7rem; border-radius: 10px; background: #ebdfc0; }

.offer { display: flex; align-items: baseline; justify-content: space-between; }
.offer strong { font-size: 1.6rem; line-height: 1.1; animation: pop 0.3s; }

/* The browser would hold these still as a rehearsal's record comes and goes, and move the cue's buttons. */
.page:has(.rehearsal-record) :is(.slip, .shelf) { overflow-anchor: none; }

@keyframes pop { from { scale: 1.35; } }

/*
 * There are three layouts, and a window's shape and width choose one. The rules above are for the
 * two columns of a large window.
 *
 *   Shape     One column                         Sideways phone   Two columns
 *   wide      up to 35rem                        up to 60rem      wider
 *   square    up to 52rem                                         wider
 *   upright   up to 52rem, or up to 1024px                        wider
 *
 * The limits in rem are about room for text, so they follow the reader's font size. Two columns
 * leave too small a table within 52rem, and even a sideways phone's do within 35rem. The limit in
 * pixels is the width of the largest upright tablets, which no font size changes.
 */

/* One column. */
@media (aspect-ratio > 1) and (width <= 35rem),
  (aspect-ratio: 1) and (width <= 52rem),
  (aspect-ratio < 1) and ((width <= 52rem) or (width <= 1024px)) {
  .page { display: flex; flex-direction: column; align-items: stretch; gap: 0; padding: 0.6rem; }
  .page > header { flex-wrap: wrap; justify-content: center; margin-bottom: 0.5rem; }
  .page > header h1 { width: 100%; text-align: center; }
  .scene, .dealings { display: contents; }
  .page > header, .speech { order: -1; }
  .rehearsal-record, .slip { margin-top: 0.4rem; }
  .slip { order: 1; }
  .shelf { order: 2; }

  /* The bubble is above him here, so its tail points down. With `.page`, these outrank speech.css. */
  .page .speech { min-height: 6rem; margin-bottom: 0.4rem; }
  .page .speech::before { inset: auto 2rem -11px auto; rotate: -45deg; }
  .page .speech .remark { font-size: 1rem; }

  /* The table stays in sight while the slip scrolls under it, except in a wide window, which it would fill. */
  @media (aspect-ratio <= 1) {
    /*
     * --stuck is the height of what stays. The table is 884 by 484 with its rails, so at the window's
     * width it's a little under 56vw high, and its caption is one line of 1.7rem (views/caption.css).
     */
    :root { --stuck: calc(56vw + 1.7rem); scroll-padding-top: var(--stuck); }
    .on-show { position: sticky; top: 0; z-index: 1; background: var(--night); }
    /* That padding keeps other things from behind the table, and isn't for the table itself. */
    .on-show, #billiards { scroll-margin-top: calc(-1 * var(--stuck)); box-shadow: none; }
  }
}

/* A phone that's held sideways has the table on the left, where it stays while the rest scrolls. */
@media (aspect-ratio > 1) and (35rem < width <= 60rem) {
  .page {
    padding: 0.6rem;
    /* The table and its caption are never taller than the window. */
    grid-template: auto auto 1fr repeat(4, auto) / minmax(0, calc(170svh - 3rem)) max(19rem, 42vw);
    gap: 0 0.9rem;
  }

  .page > header { flex-wrap: wrap; margin-bottom: 0.5rem; }
  .scene, .dealings { display: contents; }
  .on-show { grid-area: 3 / 1 / span 5; position: sticky; top: 0.3rem; }
  .speech { grid-area: 2 / 2 / span 2; }
  .cue-panel { grid-area: 4 / 2; margin-top: 0.6rem; }
  .rehearsal-record { grid-area: 5 / 2; margin-top: 0.6rem; }
  .slip { grid-area: 6 / 2; margin-top: 0.6rem; }
  .shelf { grid-area: 7 / 2; }
}

@media (prefers-reduced-motion: reduce) {
  * { animation: none !important; transition: none !important; }
}
