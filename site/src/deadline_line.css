.timing { display: grid; grid-template-columns: auto 1fr; align-items: center; gap: 0.5rem; margin-top: 0.25rem }
.timing strong { color: var(--foreground) }
