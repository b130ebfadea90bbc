.lineup {
  display: grid;
  grid-template-columns: repeat(3, minmax(0, 1fr));
  gap: 0.4rem;
  flex: 1;
}

.suspect {
  position: relative;
  display: grid;
  grid-template: minmax(4.6rem, 1fr) auto / minmax(0, 1fr);
  gap: 0;
  padding: 0;
  overflow: hidden;
  border: 2px solid var(--edge);
  border-radius: 0.5rem;
  background: var(--edge);
  font-size: 0.78rem;
  text-align: center;
  cursor: pointer;
}

.suspect:hover { border-color: var(--faint); }

.suspect[aria-pressed="true"] {
  border-color: var(--amber);
  background: var(--amber);
  color: var(--night);
}

.suspect svg {
  width: 100%;
  height: 100%;
  padding: 0.8rem 0.2rem 0;
  contain: size;
  background: linear-gradient(#8fb4d2, #cfd2cd);
}

.suspect span { padding-top: 0.15rem; }
.suspect b { position: absolute; top: 0; left: 0.2rem; color: var(--night); }

.suspect mark {
  position: absolute;
  bottom: 1.5rem;
  right: 0.2rem;
  padding: 0 0.3rem;
  border-radius: 0.3rem;
  background: #14684a;
  color: white;
}

.answer, .likeness { min-height: 2.25rem; }
.likeness { align-content: center; text-align: center; }
.likeness strong { color: var(--amber); }

@media (max-width: 56rem) {
  .suspect { min-height: 7.5rem; }
}
