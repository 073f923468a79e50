.crosses-screen {
  display: grid;
  grid-template-columns: repeat(auto-fit, minmax(min(30rem, 100%), 1fr));
  gap: 1.25rem;
  align-items: start;
}

.crosses { margin: 0; padding: 0; }

.crosses li {
  display: grid;
  grid-template-columns: auto 1fr auto 1fr auto;
  align-items: center;
  gap: 0.6rem;
  margin: 0;
  padding-block: 0.3rem;
  border-top: 1px solid var(--border);
}

.cross-number {
  display: grid;
  place-items: center;
  min-width: 1.6rem;
  height: 1.6rem;
  border-radius: 1rem;
  font-size: 0.8rem;
  font-weight: 700;
  color: var(--primary-foreground);
  background: var(--primary);
}

.parent { display: grid; justify-items: start; line-height: 1.25; }
.parent button { font-weight: 700; }
.offspring { --mix-height: 0.6rem; }
.kinship { color: var(--foreground); }
.merit { grid-column: 2 / -1; }
.merit b { color: var(--foreground); font-weight: 600; }
