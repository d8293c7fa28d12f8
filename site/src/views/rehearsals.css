.rehearsals {
  flex: 1 1 100%;
  display: grid;
  grid-template-columns: repeat(auto-fill, minmax(10.5rem, 1fr));
  gap: 0.3rem;
  padding: 0;
  list-style: none;
}

.rehearsals button { width: 100%; justify-content: start; }
.rehearsals button[aria-pressed="true"] { background: var(--ink); color: var(--cream); }
.rehearsals b { padding-right: 0.5rem; border-right: 1px solid; line-height: 1; }
small.reminder { flex: 1 1 100%; margin-block: -0.2rem; font-size: 0.8rem; }

.rehearsal-record { display: grid; grid-template-columns: minmax(0, 1fr); gap: 0.5rem; padding: 0.6rem 1rem 0.8rem; border-radius: 6px; }

header { display: flex; align-items: center; justify-content: space-between; gap: 0.4rem; }
h2 { font-size: 1.1rem; font-style: italic; letter-spacing: 0; }
