.reckoning { display: grid; grid-template-columns: minmax(0, 1fr); gap: 0.7rem; }

h2 { font-size: 1.7rem; outline: none; }
h2, .score, .farewell { text-align: center; }
.farewell { font-style: italic; }

.things { display: flex; justify-content: space-evenly; padding: 0.8rem 0.3rem; border-radius: 10px; background: #16352c; }
.things span { min-width: 0; }
.things :global(svg) { max-width: 100%; }
.kept { filter: grayscale(1); opacity: 0.25; }

.rounds { padding: 0 0.4rem; font-size: 0.92rem; line-height: 1.25; }
.rounds li { display: flex; justify-content: space-between; gap: 1rem; padding-block: 0.3rem; border-top: 1px solid var(--rule); }
del { color: var(--false); }

label { display: flex; align-items: center; justify-content: space-between; gap: 1rem; }
input { width: 6rem; }
form small, footer { margin: 0; }
footer { flex-wrap: wrap; }

/* The buttons stay in sight while a long account scrolls behind them. */
@media (min-height: 36rem) {
  form { position: sticky; bottom: 0; box-shadow: 0 1.5rem 0 1.5rem var(--cream); }
}
