.sharing { width: min(30rem, 100vw - 2rem); max-width: none; background: var(--panel); }
h2 { font: 500 1.5rem var(--font-heading); color: var(--cream); }
input { width: 100%; }
