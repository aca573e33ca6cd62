.wall {
  padding: .65rem .85rem;
  border-radius: var(--radius);
  background: var(--wall);
  color: #f2f6fb;
}

header { display: flex; align-items: center; gap: .15rem; }
hgroup { flex: 1; min-width: 0; margin: 0 0 0 .35rem; }
h2 { margin: 0; font-size: 1rem; line-height: 1.25; }
hgroup p { margin: 0; font-size: .78rem; line-height: 1.3; color: #b4c2d6; }

dl { display: flex; gap: 1rem; margin: 0; text-align: right; }
dl div { display: flex; flex-direction: column-reverse; }
dt { font-size: .75rem; font-weight: 400; line-height: 1.3; color: #b4c2d6; white-space: nowrap; }

dd {
  margin: 0;
  font-size: 1.15rem;
  font-weight: 700;
  line-height: 1.15;
  font-variant-numeric: tabular-nums;
}

.dead dd { color: #ff7a70; }
.thin dd { color: #ffbe45; }
.zero dd { color: #b4c2d6; }
