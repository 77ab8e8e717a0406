.penciled text {
  fill: #94391c;
  font: italic 21px var(--serif);
  font-variant-numeric: lining-nums;
  text-anchor: middle;
  dominant-baseline: central;
}

.snag {
  fill: var(--thread);
  stroke: var(--paper);
  stroke-width: 2;
  stroke-linecap: round;
}
