.group-card { display: grid; gap: 0.4rem; color: inherit; text-decoration: none }
.group-card:hover { border-color: var(--primary) }
.group-card > * { margin: 0 }
