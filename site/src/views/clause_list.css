ol { padding: 0; list-style: none; }
ol:not(:has(li)) { display: none; }

li {
  display: flex;
  align-items: center;
  gap: 0.4rem;
  min-height: 2.1rem;
  padding-block: 0.15rem;
  border-bottom: 1px solid var(--rule);
}

p { flex: 1; line-height: 1.25; }
small { display: block; }

.mark {
  display: grid;
  place-items: center;
  width: 1.7rem;
  height: 1.7rem;
  border-radius: 50%;
  color: white;
  animation: pop 0.3s;
}

.held .mark { background: var(--true); }
.failed .mark { background: var(--false); }
.failed p small { color: var(--false); }
