@import "stet/look";

@palette { color: #2b7a45; gray: warm }

:root {
  --paper: light-dark(#f8f4ec, #171614);
  --berry: light-dark(#cf2440, #ff7387);
  --font-heading: "Iowan Old Style", Charter, Georgia, "Hiragino Mincho ProN", serif;
  --background: var(--card);
  --radius: 10px;
}

html, body { background: var(--paper); }

.page { max-width: 88rem; margin-inline: auto; padding: 0 clamp(0.75rem, 2vw, 1.5rem) 1rem; }

/* These parts are spaced by their grids' gaps. */
:where(.top-bar, .deck, .panel) :where(h1, h2, h3, p, dl, hgroup) { margin-block: 0; }

.top-bar {
  display: flex;
  flex-wrap: wrap;
  align-items: center;
  gap: 0.5rem 1.5rem;
  padding-block: 0.75rem;
}

.top-bar h1 { display: flex; align-items: center; gap: 0.4rem; font-size: 1.35rem; }
.berry { width: var(--berry-size, 2rem); flex: none; }

.places { margin: 0; margin-inline-start: auto; gap: 0.2rem; font-weight: 400; }
.places progress { width: 100%; }

.panel {
  padding: 1rem 1.25rem;
  background: var(--card);
  border: 1px solid var(--border);
  border-radius: 14px;
}

.eyebrow {
  font: 600 0.75rem var(--font-sans);
  letter-spacing: 0.07em;
  text-transform: uppercase;
  color: var(--muted-foreground);
}

.legend {
  display: flex;
  flex-wrap: wrap;
  gap: 0.2rem 0.9rem;
  font-size: 0.78rem;
  color: var(--muted-foreground);
}

.legend > span { display: inline-flex; align-items: center; gap: 0.3rem; }

/* A verdict has the same color as a dot in a strip, in a legend and on the bench map. */
.dot {
  fill: var(--dot);
  stroke: var(--dot-edge, none);
  background: var(--dot);
  border: 1px solid var(--dot-edge, transparent);
  border-radius: 50%;
}

i.dot { display: inline-block; width: 0.65rem; height: 0.65rem; }
.dot.own { --dot: var(--berry); }
.dot.kept { --dot: light-dark(#23844a, #55c47f); }
.dot.waiting { --dot: light-dark(#b9b09f, #77705f); }
.dot.retaste { --dot: light-dark(#eba117, #f2b84b); }
.dot.culled { --dot: transparent; --dot-edge: light-dark(#cdc5b6, #57524a); }

.fields {
  display: grid;
  grid-template-columns: repeat(auto-fit, minmax(6.4rem, 1fr));
  align-items: end;
  gap: 0.75rem;
}

.fields > label { margin: 0; }

.top-bar [role="tablist"] { border: 0; box-shadow: none; }
[role="tabpanel"] { padding: 0; }

.stock-mix { --mix-height: 2.2rem; }

@media (max-width: 58rem) {
  .top-bar { gap: 0.25rem 0.6rem; }
  .top-bar [role="tablist"] { order: 1; width: 100%; }
}

@media (max-width: 40rem) {
  .top-bar h1 { font-size: 1.05rem; --berry-size: 1.5rem; }
  .places { font-size: 0.75rem; }
}

@media print {
  html, body { background: none; }
  .top-bar, .screen-only { display: none; }
  .panel { padding: 0; border: 0; }
}

.notice { margin: 0 0 0.6rem; }
.wide-dialog { width: 40rem; }
.drop-zone { padding: 1.25rem; }
.drop-zone p { max-width: none; }
.chosen-files small.danger { white-space: normal; }
.findings ul { margin: 0.5rem 0 0; font-size: 0.85rem; color: var(--muted-foreground); }
