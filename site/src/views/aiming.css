.direction, .power { display: flex; align-items: center; justify-content: space-between; gap: 0.3rem; }
.direction button { flex: 0 1 3.4rem; padding-inline: 0.2rem; }
output { flex: 1; font-size: 1.2rem; font-weight: bold; text-align: center; }
input { width: 100%; }
