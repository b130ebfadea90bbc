.layer {
  display: grid;
  grid-template-columns: auto minmax(0, 1fr) minmax(0, 1fr);
  align-items: center;
  gap: 0.7rem;
}

.layer b {
  width: 1.4rem;
  border-radius: 50%;
  background: var(--amber);
  color: var(--night);
  font-size: 0.75rem;
  line-height: 1.4rem;
  text-align: center;
}

.layer label { gap: 0; color: var(--faint); font-size: 0.8rem; font-weight: 400; }
.layer label > span { display: flex; justify-content: space-between; }
.figure { color: white; font-variant-numeric: tabular-nums; }

h3 { margin: 0; font: 500 1.1rem var(--font-heading); }
p { font-size: 0.8rem; }
.layer:first-of-type, .ruled { padding-top: 0.5rem; border-top: 1px solid var(--edge); }

.misses {
  display: grid;
  grid-template-columns: repeat(4, minmax(0, 1fr));
  gap: 0.3rem;
  margin: 0;
  padding: 0;
}

.misses li {
  display: grid;
  margin: 0;
  padding: 0.2rem;
  border-radius: 0.4rem;
  background: #43282b;
  color: #ffb9a6;
  text-align: center;
}

.misses .good { background: #1c3f35; color: #93eec2; }
.misses small { color: inherit; }
