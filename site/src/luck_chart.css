select { width: auto; max-width: 100% }

.plot {
  display: grid;
  grid-template-columns: auto minmax(0, 1fr);
  gap: 0.5rem 0.75rem;
  margin-top: 0.5rem;
  color: var(--muted-foreground);
  font-size: 0.8rem;
}

.x-axis, .y-axis { display: flex; justify-content: space-between }
.x-axis { grid-column: 2 }
.y-axis { flex-direction: column; line-height: 0; text-align: end }

svg { width: 100%; height: 15rem; overflow: visible }
line, polyline { fill: none; stroke-linejoin: round; vector-effect: non-scaling-stroke }
line { stroke: var(--border) }
polygon { fill: var(--usual-luck) }
.expected { stroke: var(--expected); stroke-width: 2.5; stroke-dasharray: 7 5 }
.wins { stroke: var(--primary-text); stroke-width: 3.5; stroke-linecap: round }

.solid { width: 26px; border-top: 3.5px solid var(--primary-text) }
.dashed { width: 26px; border-top: 2.5px dashed var(--expected) }
.band { width: 26px; height: 18px; background: var(--usual-luck) }
