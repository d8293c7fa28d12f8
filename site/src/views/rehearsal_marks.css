.rehearsal-marks {
  display: flex;
  flex-wrap: wrap;
  align-items: center;
  gap: 0.1rem 0.25rem;
  margin-block: 0.15rem;
  color: var(--faded-ink);
  font-size: 0.8rem;
  line-height: 1.1rem;
}

.rehearsal-mark {
  display: flex;
  align-items: center;
  gap: 0.1rem;
  padding-inline: 0.3rem 0.2rem;
  border: 1px solid;
  border-radius: 1rem;
  font-weight: bold;
}

.tick { border-color: var(--true); background: var(--true); color: white; }
.cross { color: var(--false); }
