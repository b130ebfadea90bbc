.guide { width: min(38rem, 100vw - 2rem); max-width: none; background: var(--panel); }
h2, h3 { font-family: var(--font-heading); font-weight: 500; color: var(--cream); outline: none; }
h2 { font-size: 1.5rem; }
h3 { font-size: 1.2rem; }
ol { display: grid; gap: 0.5rem; padding-left: 1.3rem; }
dl { display: grid; grid-template-columns: auto 1fr; gap: 0.5rem 0.8rem; }
dt, dd { margin: 0; }
dt { font: inherit; font-weight: 600; }
.warm { color: #ffa473; }
.cool { color: #7cc6ff; }
.key dt { display: flex; align-items: center; align-self: start; gap: 0.4rem; }
