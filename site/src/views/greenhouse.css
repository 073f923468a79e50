.bench-map {
  display: grid;
  grid-template-columns: fit-content(5rem) 1fr;
  gap: 0.35rem 0.6rem;
  max-height: 32rem;
  overflow-y: auto;
}

.bench-map h2 { grid-column: 1 / -1; }

.bench {
  display: grid;
  grid-column: 1 / -1;
  grid-template-columns: subgrid;
  align-items: center;
  font-size: 0.8rem;
  overflow-wrap: anywhere;
}

.pots {
  display: grid;
  grid-template-columns: repeat(15, 1fr);
  gap: 3px;
  padding: 4px 5px;
  border-radius: 7px;
  background: var(--paper);
}

.pot { width: 100%; height: auto; min-width: 0; min-height: 0; padding: 0; aspect-ratio: 1; }
.pot:hover { scale: 1.3; }
.pot[aria-current] { box-shadow: 0 0 0 1px var(--card), 0 0 0 3.5px var(--berry); }

.founders ul { display: grid; gap: 0.15rem; margin: 0.5rem 0 0; padding: 0; }
.founders li { display: flex; align-items: center; gap: 0.45rem; margin: 0; font-size: 0.88rem; }
.founders small { margin-inline-start: auto; white-space: nowrap; }
