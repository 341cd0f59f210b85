.welcome {
  display: grid;
  align-content: center;
  gap: 2rem 4rem;
  max-width: 64rem;
  min-height: 100dvh;
  margin-inline: auto;
  padding: 2rem 1.25rem;
}

.pitch { display: grid; align-content: start; gap: 1rem }
.pitch > * { margin: 0 }
h1 { font-size: clamp(2.1rem, 6vw, 3.4rem); line-height: 1.05 }
.lead { color: var(--muted-foreground); font-size: 1.25rem }

.slips { display: flex; flex-wrap: wrap; gap: 0.5rem }

.slips span {
  padding: 0.6em 0.7em;
  border-radius: 3px;
  background: var(--paper);
  box-shadow: 0 4px 10px -4px #0006;
  color: var(--ink);
  font: 700 clamp(0.9rem, 2vw, 1.2rem) var(--font-heading);
  rotate: -3deg;
}

.slips span:nth-child(even) { rotate: 3deg }

@media (min-width: 52rem) {
  .welcome { grid-template-columns: minmax(0, 1fr) 24rem }
  .entrance { grid-row: span 2; align-self: center }
}
