.host {
  display: grid;
  grid-template: 1fr auto / auto minmax(0, 1fr);
  gap: 0.75rem 1rem;
  min-height: 12rem;
}

img { grid-row: span 2; }
h2 { color: var(--sand); }

p {
  margin-top: 0.25rem;
  color: var(--paper);
  font: 1.05rem / 1.35 var(--serif);
  font-variant-numeric: lining-nums;
  overflow-wrap: break-word;
}

@media (max-width: 56rem) {
  .host { min-height: 0; }
  img { width: 4rem; height: 4rem; }
}
