.paper { fill: var(--paper); }
.shadow { fill: #7a421c40; }
.fold { fill: #dcc7a0; }
.blot { fill: #27305e; }

text {
  fill: var(--ink);
  font: 700 22px var(--serif);
  font-variant-numeric: lining-nums;
  text-anchor: middle;
  dominant-baseline: central;
}

.entries-1 text { font-size: 30px; }
.entries-2 text { font-size: 25px; }
