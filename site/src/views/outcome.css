.outcome { outline: none; }
h3 { margin: 0; font: 500 1.2rem var(--font-heading); color: var(--cream); }
ul { display: grid; margin: 0; padding: 0; list-style: none; }
li { margin: 0; }

.stars { gap: 0.5rem; }
.stars li { display: flex; align-items: center; gap: 0.6rem; }
.stars small { display: block; color: var(--faint); }
.star { font-size: 1.7rem; line-height: 1; color: var(--faint); }
.earned .star { color: var(--amber); }

.true-air {
  padding-top: 0.5rem;
  border-top: 1px solid var(--edge);
  color: var(--faint);
}

@media (prefers-reduced-motion: no-preference) {
  .earned .star { animation: appear 0.5s backwards; }
  .earned:nth-child(2) .star { animation-delay: 0.2s; }
  .earned:nth-child(3) .star { animation-delay: 0.4s; }
}

@keyframes appear {
  from { scale: 0; rotate: -90deg; }
  70% { scale: 1.4; }
}
