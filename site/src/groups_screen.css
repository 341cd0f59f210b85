.group-card { display: grid; gap: 0.4rem; color: inherit; text-decoration: none }
.group-card:hover { border-color: var(--primary) }
.group-card h2 { font-size: 1.4rem }
