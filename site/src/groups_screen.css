.group-card { display: grid; gap: 0.4rem; color: inherit; text-decoration: none }
.group-card:hover { border-color: var(--primary) }
.group-card > * { margin: 0 }
section { padding-top: 1.5rem; border-top: 1px solid var(--border) }
