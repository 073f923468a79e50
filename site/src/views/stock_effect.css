.stock-effect { display: grid; gap: 0.9rem; align-content: start; }
.effect { font-size: 1.2rem; font-weight: 700; }

.mixes {
  display: grid;
  grid-template-columns: auto 1fr;
  align-items: center;
  gap: 0.3rem 0.7rem;
  font-size: 0.82rem;
}

.facts {
  display: grid;
  grid-template-columns: auto 1fr;
  gap: 0.4rem 0.7rem;
  padding-top: 0.7rem;
  border-top: 1px solid var(--border);
  font-size: 0.88rem;
}

.facts dt { color: var(--muted-foreground); font-weight: 400; }
.facts dd { margin: 0; text-align: end; font-variant-numeric: tabular-nums; }
.relatives { display: flex; flex-wrap: wrap; justify-content: end; gap: 0.25rem; }
.all-figures { margin: 0; border: 0; font-size: 0.88rem; }
.all-figures h4 { margin-block: 0.6rem 0.2rem; font: 600 0.82rem var(--font-sans); }
