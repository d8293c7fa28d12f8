.caption { position: relative; color: var(--cream); font-size: 0.98rem; line-height: 1.7rem; text-align: center; }
b { color: var(--gold); }
