.neighbors { display: grid; gap: 1.1rem; align-content: start; }

.figures {
  display: flex;
  flex-wrap: wrap;
  align-items: baseline;
  gap: 0 0.6rem;
  min-height: 1.9rem;
}

.figures span:not(.badge) { color: var(--muted-foreground); }
.figures strong { font-size: 1.2rem; font-variant-numeric: tabular-nums; }
.figures .end { margin-inline-start: auto; }

.strip {
  display: block;
  width: calc(100% - 32px);
  height: 54px;
  margin-inline: 16px;
  overflow: visible;
}

.strip text { font-size: 0.75rem; fill: var(--muted-foreground); }
.track { stroke: var(--paper); stroke-width: 32; stroke-linecap: round; }
.standard { stroke: var(--foreground); stroke-width: 1.25; stroke-dasharray: 3 2; }
circle.own { stroke: var(--card); stroke-width: 2.5; }
