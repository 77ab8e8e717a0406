ol { max-height: max(16rem, 100dvh - 30rem); overflow-y: auto; color-scheme: light; }

li {
  display: grid;
  grid-template-columns: 3rem 1fr auto;
  align-items: center;
  gap: 0 0.75rem;
  margin: 0;
  padding: 0.45rem 0;
  border-top: 1px solid #dcc7a0;
}

svg { grid-row: span 2; }
circle { fill: #e29a5a; }
small { color: var(--faded-ink); }
i { grid-column: span 2; color: #27305e; font-size: 1.1rem; }

@media (prefers-reduced-motion: no-preference) {
  i { animation: write 900ms linear; }
}

@keyframes write {
  from { clip-path: inset(0 100% 0 0); }
  to { clip-path: inset(0); }
}
