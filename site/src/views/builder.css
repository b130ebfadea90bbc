.model {
  display: grid;
  flex: 1;
  min-height: 7rem;
  border-radius: 0.5rem;
  background: linear-gradient(#8fb4d2, #cfd2cd);
  forced-color-adjust: none;
}

.model :global(svg) { width: 100%; height: 100%; padding-top: 0.4rem; contain: size; }
.parts { display: grid; grid-template-columns: repeat(2, minmax(0, 1fr)); gap: 0.4rem; }
