.timing { display: flex; align-items: baseline; gap: 0.5rem; margin-top: 0.25rem }
.timing strong { color: var(--foreground) }
