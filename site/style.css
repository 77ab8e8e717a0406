@import "stet/look";

@palette { color: #e08a45; gray: warm }

/* The colors are those of a Greek vase: black glaze, fired clay and a little white and red. */
:root {
  --glaze: #1d1410;
  --glaze-light: #2c1f18;
  --clay: #c9743a;
  --sand: #f2cb98;
  --paper: #fbf1dc;
  --ink: #2b1c14;
  --faded-ink: #74573f;
  --thread: #b8201c;
  --sea: #0f5f9c;
  --gold: #f0c06a;
  --serif: "Iowan Old Style", "Palatino Linotype", Palatino, "Book Antiqua", "Times New Roman", serif;
  --font-heading: var(--serif);
  background: var(--glaze);
}

body {
  background: url(/meander.svg) repeat-x 0 8px;
}

.page {
  --muted-foreground: #c4ab92;
  --border: #4a3526;
  max-width: 70rem;
  margin: 0 auto;
  padding: 2.5rem 1.25rem 1rem;
  background: none;
}

.masthead {
  display: flex;
  flex-wrap: wrap;
  align-items: center;
  justify-content: space-between;
  gap: 0.5rem;
  margin-bottom: 0.5rem;
}

.masthead hgroup { margin-right: auto; }

h1 {
  color: var(--sand);
  font-size: clamp(1.6rem, 4vw, 2.25rem);
  font-weight: 600;
  letter-spacing: 0;
}

.game {
  display: grid;
  grid-template-columns: minmax(0, 1fr) 27rem;
  align-items: start;
  gap: 1rem 2rem;
}

/* The board and its buttons fit in the window's height, where there's room to. */
.play-area {
  display: grid;
  gap: 0.5rem;
  width: min(100%, max(26rem, 100dvh - 17.5rem));
  margin: 0.5rem auto 0;
}

.panels {
  display: grid;
  gap: 1.25rem;
  padding-top: 0.75rem;
}

h2 { font: 600 1.3rem / 1.25 var(--serif); letter-spacing: 0; }
.panels ol { margin: 0; padding: 0; list-style: none; }

.panels header {
  display: flex;
  align-items: baseline;
  justify-content: space-between;
  gap: 1rem;
  margin-bottom: 0.5rem;
}

.parchment {
  padding: 0.9rem 1.1rem;
  border-left: 0.5rem solid #8c3420;
  border-radius: 0.25rem 0.6rem 0.6rem 0.25rem;
  background: linear-gradient(90deg, #e6d3ae, var(--paper) 1.25rem);
  color: var(--ink);
  font: 1rem / 1.35 var(--serif);
  font-variant-numeric: lining-nums;
}

.parchment header p { color: var(--faded-ink); font-style: italic; }

/* A page has three gaps at most. Each has the same color in the panel and on the board. */
.branch-0 { --branch: #0b7068; }
.branch-1 { --branch: #7d3596; }
.branch-2 { --branch: #85600a; }

.thread {
  fill: none;
  stroke: var(--thread);
  stroke-width: 2.5;
  stroke-linecap: round;
  stroke-linejoin: round;
}

@media (max-width: 56rem) {
  .page { padding-inline: 0.6rem; }
  .game { grid-template-columns: minmax(0, 1fr); }
}
