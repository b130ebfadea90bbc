@import "stet/look";

@palette { color: #f0ae55; gray: cool }

:root {
  --font-heading: "Iowan Old Style", "Palatino Linotype", Palatino, Georgia, serif;
  --night: #11131f;
  --panel: #1b1e2e;
  --edge: #32374f;
  --amber: #f0ae55;
  --cream: #f8dcae;
  --faint: #a9aec6;
  accent-color: var(--amber);
}

html, body { background: var(--night); }

.page {
  max-width: 96rem;
  margin-inline: auto;
  padding: 0.6rem 1rem 1rem;
  background: none;
}

.panel > header {
  display: flex;
  flex-wrap: wrap;
  align-items: center;
  justify-content: space-between;
  gap: 0.3rem 1rem;
  min-height: 1.9rem;
}

main {
  display: grid;
  grid-template-columns: minmax(0, 1fr) clamp(21rem, 28vw, 27rem);
  gap: 0.7rem;
  counter-reset: step;
}

.panel {
  display: flex;
  flex-direction: column;
  gap: 0.5rem;
  min-width: 0;
  padding: 0.6rem 0.75rem 0.75rem;
  border-radius: 0.8rem;
  background: var(--panel);
}

.panel h2 { margin: 0; font: 500 1.2rem var(--font-heading); }

.panel h2::before {
  counter-increment: step;
  content: counter(step) / "";
  margin-right: 0.55rem;
  color: var(--amber);
}

.panel p { margin: 0; }
.naming { grid-area: 1 / 2; }

.bad-link { grid-column: 1 / -1; gap: 1rem; max-width: 32rem; margin: 3rem auto; padding: 1.5rem; }
.bad-link h3 { margin: 0; font: 500 1.3rem var(--font-heading); color: var(--cream); }

canvas { position: absolute; width: 100%; height: 100%; }
canvas.grabbable { cursor: grab; }
canvas.grabbable:active { cursor: grabbing; }
#profile { touch-action: none; }

.slider {
  display: grid;
  grid-template-columns: 4rem minmax(0, 1fr) 3.4rem;
  align-items: center;
  gap: 0.4rem;
  font-weight: 400;
}

.slider > * { grid-column: auto; }
.slider .figure { text-align: right; font-variant-numeric: tabular-nums; }

/* A notice may have hundreds of mirages to name. */
.toast { align-items: baseline; max-height: 40dvh; overflow-y: auto; }

/* In one column, the views stay in sight while the controls scroll beneath them. */
@media (max-width: 56rem) {
  .page { padding-inline: 0.4rem; }
  main { display: flex; flex-direction: column; }
  .panel:not(.bad-link) { padding-inline: 0.5rem; }
}

@media (max-width: 56rem) and (min-height: 40rem) {
  html { scroll-padding-top: 17rem; }
  .viewer { position: sticky; top: 0; z-index: 1; box-shadow: 0 0.3rem 0.6rem var(--night); }
  .viewer * { scroll-margin-top: -17rem; }
}
