.visitor { stroke-linecap: round; stroke-linejoin: round; }
.limb { fill: none; stroke: #b86a38; stroke-width: 3.5; }
.face { fill: #c87c48; }
.dress { fill: var(--sea); }
.trim { fill: none; stroke: var(--gold); stroke-width: 1.5; }
.hair { fill: var(--glaze); }
