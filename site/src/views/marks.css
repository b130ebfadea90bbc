/* The middle of the mast's handle stops half its height short of each end. */
.marks { position: relative; width: 0.68rem; margin-block: calc(var(--handle-height) / 2); }
.marks span { position: absolute; display: flex; width: 100%; translate: 0 50%; }
.marks .mark { width: 100%; height: auto; }

.mark { width: 1rem; height: 1rem; stroke-width: 4; color: var(--faint); }
.mark-inferior { color: #ffa473; }
.mark-superior { color: #8fe0a0; }
.mark-fata_morgana { color: white; fill: currentColor; stroke-width: 1; }

/* Forced colors leave an icon's own color alone, whatever they put behind it. */
@media (forced-colors: active) {
  .mark { color: CanvasText; }
}
