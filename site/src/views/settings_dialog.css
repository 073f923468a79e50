.weight { display: flex; align-items: center; gap: 0.75rem; margin: 0; font-weight: 400; }
.weight span { flex: 0 0 5.5rem; }
.weight input { flex: 1; min-width: 0; }
.start-over { margin-inline-end: auto; }
