.slip {
  display: grid;
  grid-template-columns: minmax(0, 1fr);
  gap: 0.6rem;
  padding: 0.9rem 1rem 1rem;
  border-radius: 6px;
  outline: none;
  box-shadow: 0 10px 28px #0007;
}

h2 { font-size: 1.2rem; font-style: italic; letter-spacing: 0; }
