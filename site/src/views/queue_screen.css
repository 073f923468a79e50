.deck { display: grid; grid-template-columns: minmax(0, 1fr); gap: 0.6rem; align-content: start; }
.queue-progress select { width: auto; }

.verdict-buttons {
  position: sticky;
  bottom: 0;
  display: grid;
  grid-template-columns: repeat(3, 1fr);
  gap: 0.6rem;
  padding-block: 0.6rem;
  background: var(--paper);
}

.verdict-buttons > button { height: 3.2rem; font-size: 1.1rem; font-weight: 600; }

.verdict-buttons kbd {
  margin-inline-start: 0.4rem;
  border: 1px solid;
  background: none;
  box-shadow: none;
  color: inherit;
  opacity: 0.7;
}

.cull { color: var(--destructive); background: var(--destructive-soft); }
.retaste { color: var(--warning); background: var(--warning-soft); }
:is(.cull, .retaste):hover:enabled { border-color: currentColor; }

.queue-screen { display: grid; grid-template-columns: minmax(0, 1fr) 20rem; gap: 1.25rem; }

aside {
  display: grid;
  grid-template-columns: repeat(auto-fit, minmax(17rem, 1fr));
  gap: 0.75rem;
  align-content: start;
}

@media (max-width: 68rem) {
  .queue-screen { grid-template-columns: minmax(0, 1fr); }
}

.finished {
  display: grid;
  justify-items: center;
  gap: 1rem;
  padding-block: 4rem;
  text-align: center;
  --berry-size: 6rem;
}

.finished h2 { font: 700 1.7rem var(--font-heading); }
.final-mix { width: min(28rem, 100%); }

@media (max-width: 40rem) {
  .last-change { order: 1; width: 100%; }
}
