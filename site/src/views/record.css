.events {
  display: grid;
  grid-template-columns: repeat(auto-fill, minmax(10.5rem, 1fr));
  column-gap: 0.4rem;
  align-content: start;
  min-height: 3rem;
  max-height: 10.5rem;
  padding: 0;
  overflow-y: auto;
  list-style: none;
}

.events button {
  display: flex;
  align-items: baseline;
  justify-content: start;
  gap: 0.2rem;
  width: 100%;
  min-height: 1.5rem;
  border-radius: 4px;
  font-size: 0.85rem;
  opacity: 1;
}

.events button:enabled:hover { background: var(--cream); }
.to-come { opacity: 0.45; }
.position { flex: none; width: 1rem; color: var(--faded-ink); }

.transport { display: flex; align-items: center; gap: 0.6rem; }
.transport button { width: 6rem; }
.transport input { flex: 1; min-width: 0; }
