.shelf {
  display: grid;
  grid-template-columns: repeat(6, minmax(0, 1fr));
  gap: 0.4rem;
  margin-top: 0.3rem;
  padding: 0;
  outline: none;
}

li {
  display: grid;
  grid-template-rows: auto auto 1fr auto;
  justify-items: center;
  padding: 0.3rem 0.3rem 0.4rem;
  border: 1px solid #ffffff14;
  border-radius: 10px;
  background: #0003;
  color: var(--cream);
  font-size: 0.92rem;
  line-height: 1.15;
  text-align: center;
  text-wrap: balance;
}

small { margin-bottom: 0.25rem; color: var(--mist); font-size: 0.8rem; line-height: 1.1; }

.tag { width: auto; padding: 0.25rem 0.5rem; border-radius: 1rem; color: var(--gold); font-size: 0.85rem; font-weight: bold; line-height: 1.15; }
.tag:disabled { background: #ffffff12; color: var(--mist); opacity: 1; }
.tag:enabled { background: var(--gold); color: var(--night); animation: pop 0.4s; }

.returned { border-color: var(--gold); background: #f6c9571a; }

@media (max-width: 64rem) {
  .shelf { grid-template-columns: repeat(3, minmax(0, 1fr)); }
}
