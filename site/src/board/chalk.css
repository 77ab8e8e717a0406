.chalk {
  fill: white;
  stroke: var(--glaze);
  stroke-width: 2.5;
  stroke-linejoin: round;
}

.premise { fill: none; stroke: #1673d1; stroke-width: 17; stroke-linejoin: round; }
