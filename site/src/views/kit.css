.layer {
  display: grid;
  grid-template-columns: auto minmax(0, 1fr) minmax(0, 1fr);
  align-items: center;
  gap: 0.7rem;
}

.layer b {
  width: 1.4rem;
  border-radius: 50%;
  background: var(--amber);
  color: var(--night);
  font-size: 0.75rem;
  line-height: 1.4rem;
  text-align: center;
}

.layer label { gap: 0; color: var(--faint); font-size: 0.8rem; font-weight: 400; }
.layer label > span { display: flex; justify-content: space-between; }
.figure { color: white; font-variant-numeric: tabular-nums; }
