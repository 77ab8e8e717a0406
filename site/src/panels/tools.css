.row { gap: 0.125rem; }
.tools { padding-inline: 4%; }
.tally { display: flex; gap: 0.75rem; font-variant-numeric: tabular-nums; }
b { color: var(--sand); }
