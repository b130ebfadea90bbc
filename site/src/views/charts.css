.charts {
  display: grid;
  grid-template-columns: minmax(0, 5fr) minmax(7.5rem, 2fr);
  gap: 2px;
  flex: 1;
  min-height: clamp(16rem, 35vh, 26rem);
  overflow: hidden;
  border-radius: 0.5rem;
}

figure { position: relative; margin: 0; }

figcaption {
  position: absolute;
  top: 0.4rem;
  margin: 0;
  color: var(--faint);
  font-size: 0.75rem;
  pointer-events: none;
}

figure:first-child figcaption { left: 0.6rem; }
figure:last-child figcaption { right: 0.6rem; }
figcaption span { display: block; text-align: right; }
.truth { color: white; }
.attempt { color: var(--amber); }

@media (max-width: 56rem) {
  .charts { min-height: 13rem; }
}
