#replay { display: block; width: 100%; }

.display { opacity: 0.3; transition: opacity 400ms; }
.display circle { fill: transparent; transition: fill 400ms; }
.display.seen { opacity: 1; }
.display.seen circle { fill: #e29a5a; }

.controls {
  display: flex;
  flex: 1 1 16rem;
  align-items: center;
  gap: 0.75rem;
}

button { min-width: 6rem; }
input { flex: 1; width: 0; }
.position { min-width: 5.25rem; font-variant-numeric: tabular-nums; }
