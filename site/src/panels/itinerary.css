ol {
  display: grid;
  grid-template-columns: repeat(auto-fill, minmax(1.8rem, 1fr));
  gap: 3px;
}

li { margin: 0; }

.step {
  display: grid;
  place-content: center;
  gap: 0;
  width: 100%;
  height: 2.1rem;
  border-radius: 3px;
  background: #7c2d1c;
  color: var(--paper);
  font: 0.95rem / 1 var(--serif);
  text-align: center;
}

.step small { color: inherit; font: 0.62rem / 1.2 var(--font-sans); }
.signed { background: var(--paper); color: var(--ink); }
.missing { background: var(--glaze-light); color: #a98d73; }
.step[aria-pressed=true] { background: var(--sea); color: white; }
