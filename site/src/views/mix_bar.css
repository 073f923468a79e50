.mix-bar {
  display: flex;
  height: var(--mix-height, 1.25rem);
  min-width: 7rem;
  overflow: hidden;
  border-radius: 5px;
  print-color-adjust: exact;
}

.mix-bar > span + span { border-inline-start: 1px solid var(--card); }

.swatch {
  display: inline-block;
  flex: none;
  width: 0.7rem;
  height: 0.7rem;
  border-radius: 3px;
  print-color-adjust: exact;
}

.unknown { background: repeating-linear-gradient(135deg, var(--input) 0 1px, transparent 1px 5px); }
.color-0 { background: #cf4457; }
.color-1 { background: #f0a35e; }
.color-2 { background: #4f8fc0; }
.color-3 { background: #a9cf8b; }
.color-4 { background: #8563ab; }
.color-5 { background: #ecd05c; }
.color-6 { background: #2c8c80; }
.color-7 { background: #ef9fc0; }
.color-8 { background: #8c5d3e; }
.color-9 { background: #9cd3e6; }
.color-10 { background: #7b8430; }
.color-11 { background: #434f8f; }

@media print {
  .mix-bar { min-width: 3rem; }
}
