.figure {
  fill: var(--glaze);
  stroke-linecap: round;
  stroke-linejoin: round;
}

.line { fill: none; stroke: var(--glaze); stroke-width: 3; }
.etched { fill: none; stroke: var(--sand); stroke-width: 1.5; }
