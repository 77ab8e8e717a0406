.help { width: min(42rem, 100vw - 1rem); max-width: none; background: var(--glaze-light); }

header { display: flex; align-items: center; justify-content: space-between; }
h2, b { color: var(--sand); }
p, li { color: var(--paper); }

.examples {
  display: grid;
  grid-template-columns: repeat(2, minmax(0, 14rem));
  justify-content: space-evenly;
}

figure { margin: 0; text-align: center; }
svg { width: 100%; }
