.row { gap: 0.125rem; }
.tools { padding-inline: 4%; }
.chalk-buttons { display: flex; gap: 0.375rem; padding-inline: 4%; }
.chalk-buttons button { flex: auto; padding-inline: 0.5rem; }
.tally { display: flex; gap: 0.75rem; font-variant-numeric: tabular-nums; }
b { color: var(--sand); }
