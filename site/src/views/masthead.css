.masthead, hgroup, nav {
  display: flex;
  flex-wrap: wrap;
  align-items: center;
  gap: 0.1rem 1rem;
}

.masthead { justify-content: space-between; margin-bottom: 0.6rem; }
hgroup { align-items: baseline; }
h1 { font-size: 1.6rem; font-weight: 500; color: #f8dcae; }
p, .serial { margin: 0; color: var(--faint); }
nav { gap: 0.2rem; }
.serial { margin-right: 0.4rem; }
.tally { margin-inline: 0.5rem; color: var(--amber); }

a, [aria-current] { padding: 0.25rem 0.6rem; border-radius: 1rem; }
a { color: white; text-decoration: none; }
a:hover { background: var(--edge); }
nav [aria-current] { background: #f8dcae; color: var(--night); }
