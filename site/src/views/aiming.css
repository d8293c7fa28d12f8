.cue-panel {
  display: flex;
  flex-wrap: wrap;
  align-items: center;
  gap: 0.4rem 1rem;
  min-width: 0;
  padding: 0.55rem 0.8rem;
  border: none;
  border-radius: 6px;
}

.setting { flex: 2 1 14.5rem; display: grid; grid-template-columns: minmax(0, 1fr); }
.setting small { font-size: 0.75rem; }
.stroke { flex: 1 1 9rem; display: grid; text-align: center; }

.direction, .power { display: flex; align-items: center; justify-content: space-between; gap: 0.25rem; }
.direction { margin-bottom: 0.3rem; }
.direction button { flex: 0 1 3.4rem; padding-inline: 0.2rem; }
.power { line-height: 1.1; }
output { flex: 1 0 3.5rem; font-size: 1.2rem; font-weight: bold; text-align: center; }
input { width: 100%; margin: 0; }

/* This line keeps its room, so that nothing moves as the cue crosses his chalk. */
.stroke .barred { min-height: 1lh; color: var(--false); font-weight: bold; white-space: nowrap; }
