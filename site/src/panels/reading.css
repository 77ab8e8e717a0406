ol {
  display: flex;
  align-items: center;
  justify-content: center;
  gap: 0.4rem;
}

ol, .no-page { min-height: 3.25rem; }
li { margin: 0; }

.entry { font-size: 1.75rem; font-weight: 700; }
.entry svg { display: block; width: 2rem; }

.gap {
  display: grid;
  flex: 1;
  color: var(--branch, var(--faded-ink));
  line-height: 1.5rem;
  text-align: center;
}

.gap small { border-bottom: 2px solid; color: inherit; font-size: 0.9rem; font-style: italic; }
.unknown small { border-bottom-style: dotted; }
.unknown b { font-size: 0.8rem; font-weight: 400; white-space: nowrap; }
