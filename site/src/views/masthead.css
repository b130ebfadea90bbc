.masthead, hgroup, nav {
  display: flex;
  flex-wrap: wrap;
  align-items: center;
  gap: 0.1rem 1rem;
}

.masthead { justify-content: space-between; margin-bottom: 0.6rem; }
hgroup { align-items: baseline; }
h1 { font-size: 1.6rem; font-weight: 500; color: var(--cream); }
p, .serial { margin: 0; color: var(--faint); }
nav { gap: 0.2rem; }
.serial { margin-right: 0.4rem; }
.tally { margin-inline: 0.5rem; color: var(--amber); }

a, [aria-current] { padding: 0.25rem 0.6rem; border-radius: 1rem; }
a { color: white; text-decoration: none; }
a:hover { background: var(--edge); }
nav [aria-current] { background: var(--cream); color: var(--night); }

/* On a phone the guide's button moves up beside the title, so that the links fit on one row.
   A touch screen gets larger text, so that's capped at what fits the longest number and tally. */
@media (max-width: 31rem), (max-width: 35rem) and (pointer: coarse) {
  .masthead { justify-content: start; column-gap: 0.2rem; font-size: min(1em, 3.8vw); }
  hgroup, nav { display: contents; }
  h1 { order: -3; flex: 1; font-size: min(1.6rem, 6.4vw); }
  button { order: -2; }
  p { order: -1; width: 100%; }
  a, [aria-current] { padding-inline: 0.4rem; }
  .serial { margin-right: 0.2rem; }
  .tally { margin-inline: auto 0; }
}
