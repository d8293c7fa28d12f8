.slip { display: grid; grid-template-columns: minmax(0, 1fr); gap: 0.6rem; padding: 0.9rem 1rem 1rem; border-radius: 6px; outline: none; box-shadow: 0 10px 28px #0007; }

h2 { font-size: 1.2rem; font-style: italic; letter-spacing: 0; }

.clauses { margin: 0; padding: 0; list-style: none; }
.clauses:not(:has(li)) { display: none; }
.clauses li { display: flex; align-items: center; gap: 0.6rem; min-height: 2.1rem; margin: 0; padding-block: 0.15rem; border-bottom: 1px solid var(--rule); }
.clauses p { flex: 1; line-height: 1.25; }

.offer { display: flex; align-items: baseline; justify-content: space-between; }
.offer strong { font-size: 1.6rem; line-height: 1.1; animation: pop 0.3s; }
