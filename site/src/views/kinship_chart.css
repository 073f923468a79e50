svg { width: 100%; overflow: visible; }

/* This leaves room under the squares for the zoom buttons. */
.zoomed svg { padding-bottom: 3rem; }

text { font-size: 10px; dominant-baseline: central; fill: var(--muted-foreground); }
text.number { text-anchor: middle; font-weight: 700; fill: var(--primary-foreground); }
.pinned + text.number { fill: var(--card); }
circle, .pinned, text.number { pointer-events: none; }

rect, circle { fill: var(--square); }

.key {
  width: 0.7rem;
  height: 0.7rem;
  border-radius: 3px;
  background: var(--square);
  print-color-adjust: exact;
}

.pinned { --square: var(--foreground); }
.suggested { --square: var(--primary); border-radius: 50%; }
.under { --square: light-dark(#cde7cf, #27452f); }
.over { --square: var(--berry); }
.doubtful { --square: var(--accent); }
