.mornings {
  display: flex;
  align-items: center;
  gap: 0.25rem;
}

/* The longest date fits, so the arrows don't move between presses. */
time {
  min-width: 10rem;
  font: 1.1rem var(--serif);
  text-align: center;
}

.wing-name { font: 600 1.1rem var(--serif); }
small { color: var(--muted-foreground); }
.solved { color: var(--gold); }

@media (max-width: 40rem) {
  .wings { justify-content: space-between; gap: 0; }
  .wings :global([role=tab]) { flex-direction: column; gap: 0; height: auto; padding: 0.3rem; }
  .wing-name { font-size: 0.95rem; }
}
