.looks { display: flex; align-items: center; gap: 0.3rem; }
.looks span { margin-left: 0.3rem; color: var(--faint); }
.looks [aria-pressed="true"] { border-color: var(--amber); color: var(--amber); }

.instrument {
  display: grid;
  grid-template-columns: 2.9rem;
  grid-auto-columns: minmax(0, 1fr);
  grid-auto-flow: column;
  gap: 2px;
  flex: 1;
  min-height: clamp(17rem, 41vh, 30rem);
}

.mast {
  --handle-height: 1.1rem;
  display: grid;
  grid-template: auto 1fr / 2rem 1fr;
  justify-items: center;
  row-gap: 0.3rem;
}

.mast output { grid-column: 1 / -1; margin-right: 0.6rem; font-weight: 600; white-space: nowrap; color: var(--amber); }

/* The slider is dressed as a ladder. */
.mast input {
  --ladder: #646b8f;
  appearance: none;
  writing-mode: vertical-lr;
  direction: rtl;
  width: 2rem;
  height: 100%;
  cursor: ns-resize;
  touch-action: none;
  background:
    linear-gradient(90deg, var(--ladder) 2px, transparent 2px 12px, var(--ladder) 12px) center / 14px no-repeat,
    linear-gradient(transparent 45%, var(--ladder) 45% 55%, transparent 55%) top / 14px 6.25% repeat-y;
}

.mast input::-webkit-slider-runnable-track { width: 2rem; height: 100%; background: none; }
.mast input::-moz-range-track { background: none; }
.mast input::-moz-range-progress { background: none; }
.mast input::-webkit-slider-thumb { width: 2rem; height: var(--handle-height); margin: 0; border-radius: 0.4rem; }
.mast input::-moz-range-thumb { width: 2rem; height: var(--handle-height); border-radius: 0.4rem; }

/* Forced colors drop gradients and shadows, which are all that the ladder and its handle are. */
@media (forced-colors: active) {
  .mast input { --ladder: CanvasText; --ring: Highlight; forced-color-adjust: none; }
  .looks [aria-pressed="true"] { border-color: Highlight; color: HighlightText; }
}

.eyepiece { position: relative; margin: 0; overflow: hidden; }
.real { border-radius: 0.5rem 0 0 0.5rem; }
.real:last-child { border-radius: 0.5rem; }
.second { border-radius: 0 0.5rem 0.5rem 0; }

figcaption,
.kind,
.nudge,
.trace {
  position: absolute;
  max-width: calc(100% - 0.4rem - var(--pole-room));
  margin: 0;
  padding: 0.1rem 0.5rem;
  border-radius: 0.6rem;
  background: rgb(17 19 31 / 0.7);
  color: white;
  font-size: 0.75rem;
}

.real figcaption { top: 0.4rem; left: 0.4rem; }
.second figcaption { top: 0.4rem; right: 0.4rem; }

/* In a narrow telescope the name takes two lines, which keeps it left of the tower. */
.kind { top: 1.9rem; left: 0.4rem; min-width: min-content; max-width: max(3rem, 50% - 2rem); }

.nudge { bottom: 1.1rem; left: 0.2rem; }
.trace { right: 0.4rem; bottom: 0.4rem; align-items: center; }

.prompt {
  position: absolute;
  inset: 18% 12% auto;
  margin: 0;
  text-align: center;
  text-wrap: balance;
  color: white;
}

.lens-cap {
  position: absolute;
  inset: 0;
  display: grid;
  place-content: center;
  justify-items: center;
  gap: 0.7rem;
  padding: 0.5rem;
  text-align: center;
  background: radial-gradient(circle closest-side, #242840 90%, #3a4060 91%, #0b0c14 93%);
}

@media (max-width: 56rem) {
  .instrument { min-height: 13rem; }
  .looks, .prompt, .lens-cap { font-size: 0.8rem; }
  .looks { gap: 0.15rem; }
  .looks button { padding-inline: 0.3rem; font-size: 0.7rem; }
  figcaption, .kind, .nudge, .trace { gap: 0.3rem; padding-inline: 0.3rem; font-size: 0.68rem; }

  /* Beside a prediction, the telescope is too narrow to hold the hint clear of the mirage. */
  .real:not(:last-child) .nudge { display: none; }
}
