.ground { fill: #c07e44; }
.tile, .opening { fill: var(--sand); }
.shut { fill: #dfa86c; }
.posts { fill: var(--glaze); }
.stairs { stroke: var(--clay); stroke-width: 4; }

.blank {
  stroke: #6e3a18;
  stroke-width: 2.5;
  stroke-linecap: round;
  stroke-dasharray: 0 10;
}

.wall, .outer-wall { stroke: var(--glaze); stroke-width: 12; }

/* This keeps seams from showing where the walls meet the posts. */
.wall, .outer-wall, .posts { shape-rendering: crispEdges; }

.legend {
  fill: #c9a37c;
  text-anchor: middle;
  dominant-baseline: central;
}

@media (prefers-reduced-motion: no-preference) {
  .wall { animation: rise 140ms ease-out; }
}

@keyframes rise {
  from { stroke-width: 2; }
}
