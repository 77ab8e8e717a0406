ol {
  display: flex;
  align-items: center;
  justify-content: center;
  gap: 0.4rem;
}

ol, .no-page { min-height: 3.25rem; }
li { margin: 0; }

.entry { font-size: 1.75rem; font-weight: 700; }
.entry svg { display: block; width: 2rem; }

/* Pencil is slanted, light and ringed, so that it can be told from ink without its color. */
.pencil {
  display: block;
  min-width: 2rem;
  padding-inline: 0.15rem;
  border: 1px dashed;
  border-radius: 1rem;
  color: #94391c;
  font-size: 1.4rem;
  font-style: italic;
  font-weight: 400;
  text-align: center;
}

.gap {
  display: grid;
  flex: 1;
  color: var(--branch, var(--faded-ink));
  line-height: 1.5rem;
  text-align: center;
}

.gap small { border-bottom: 2px solid; color: inherit; font-size: 0.9rem; font-style: italic; }
.unknown small { border-bottom-style: dotted; }
.unknown b { font-size: 0.8rem; font-weight: 400; white-space: nowrap; }

/* Four visits and their three gaps need smaller type to fit a phone. */
@media (max-width: 28rem) {
  .crowded { gap: 0.15rem; }
  .crowded .entry { font-size: 1.25rem; }
  .crowded .entry svg { width: 1.5rem; }
  .crowded .pencil { min-width: 1.6rem; padding: 0; font-size: 1.15rem; }
  .crowded .gap :is(small, b) { font-size: 0.8rem; }
  .crowded .unknown b { font-size: 0.7rem; }
}
