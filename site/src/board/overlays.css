.cursor {
  fill: none;
  stroke: var(--sea);
  stroke-width: 3.5;
  stroke-linecap: round;
  stroke-linejoin: round;
}

.tint {
  fill: var(--branch);
  fill-opacity: 0.1;
  stroke: var(--branch);
  stroke-width: 1.5;
}

.flag rect { fill: #ffc2bd; }
.flag path { fill: #e0484f; }

.dimmed { fill: #3a160047; shape-rendering: crispEdges; }

.proposal {
  fill: var(--sea);
  stroke: white;
  stroke-width: 1.5;
  stroke-linejoin: round;
}

.proposed-blank { fill: #d8302a99; }
