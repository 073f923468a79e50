.crosses, .apart { margin: 0; padding: 0; }

.crosses li {
  display: grid;
  grid-template-columns: auto 1fr auto 1fr auto;
  align-items: center;
  gap: 0.2rem 0.6rem;
  margin: 0;
  padding-block: 0.45rem;
  border-top: 1px solid var(--border);
}

.cross-number {
  display: grid;
  place-items: center;
  min-width: 1.6rem;
  height: 1.6rem;
  border-radius: 1rem;
  font-size: 0.8rem;
  font-weight: 700;
  color: var(--primary-foreground);
  background: var(--primary);
}

.parent { display: grid; justify-items: start; line-height: 1.25; overflow-wrap: anywhere; }
.parent button { font-weight: 700; white-space: normal; text-align: start; }
.offspring { --mix-height: 0.6rem; }
.kinship { color: var(--foreground); }
.merit { grid-column: 2 / -1; }
.merit b { color: var(--foreground); font-weight: 600; }

.cross-actions { grid-column: 2 / -1; --gap: 0.4rem; }
.cross-status { margin-inline-end: auto; color: var(--muted-foreground); }
.pinned .cross-status { font-weight: 700; color: var(--foreground); }

/* A pin is a dark square here and on the chart, where a suggestion is a green circle. */
.pinned .cross-number { border-radius: 4px; color: var(--card); background: var(--foreground); }

.apart li {
  display: flex;
  align-items: center;
  justify-content: space-between;
  gap: 0.6rem;
  margin: 0;
  padding-block: 0.45rem;
  border-top: 1px solid var(--border);
}

.apart li > div { display: grid; overflow-wrap: anywhere; }

@media (max-width: 40rem) {
  .crosses li { grid-template-columns: auto 1fr auto 1fr; }
  .offspring { grid-column: 2 / -1; }
}
