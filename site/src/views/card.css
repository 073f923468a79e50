.seedling-card {
  padding: 0;
  animation: arrive 180ms ease-out;

  /* The edges of the cards that are still to come show underneath. */
  box-shadow:
    0 10px 0 -5px var(--card), 0 10px 0 -4px var(--border),
    0 20px 0 -10px var(--card), 0 20px 0 -9px var(--border);
  margin-bottom: 10px;
}

@keyframes arrive {
  from { opacity: 0.4; translate: 0 10px; }
}

@media (prefers-reduced-motion: reduce) {
  .seedling-card { animation: none; }
}

header {
  display: flex;
  flex-wrap: wrap;
  align-items: center;
  gap: 0.5rem 0.9rem;
  padding: 0.9rem 1.25rem;
  border-bottom: 1px solid var(--border);
  --berry-size: 3.2rem;
}

.title { flex: 1; }
.seedling-name { font-size: 1.9rem; line-height: 1.15; overflow-wrap: anywhere; }
.origin { color: var(--muted-foreground); }

.score { display: grid; margin-inline-start: auto; text-align: end; }
.score b { font-size: 1.35rem; }

@media (max-width: 40rem) {
  /* The name stays in sight, since the buttons do. */
  header {
    position: sticky;
    top: 0;
    z-index: 1;
    border-radius: 14px 14px 0 0;
    background: var(--card);
  }

  header :global(.berry) { display: none; }
  .score { max-width: 45%; }
}

.halves {
  display: grid;
  grid-template-columns: repeat(auto-fit, minmax(min(21rem, 100%), 1fr));
  gap: 1.5rem 2.25rem;
  padding: 1rem 1.25rem;
  min-height: 26rem;
}
