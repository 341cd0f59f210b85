.option {
  position: relative;
  display: grid;
  grid-template-columns: 4.5rem minmax(0, 1fr) auto;
  align-items: center;
  gap: 0.5rem 1rem;
  padding: 0.9rem 1rem 1.2rem;
  overflow: hidden;
}

.marked { border-color: var(--primary); box-shadow: 0 0 0 1px var(--primary) }

.option > * { margin: 0 }

.chance { display: grid; text-align: center; white-space: nowrap }
.chance strong { font: 700 1.7rem/1.1 var(--font-heading) }
.chance small { color: var(--muted-foreground); font-size: 0.85rem }

.about { display: grid; gap: 0.15rem }
.about :is(h3, p) { margin: 0 }
.about p { font-size: 0.85rem }

.voters { display: flex; flex-wrap: wrap; gap: 0.35rem; margin: 0.35rem 0 0; padding: 0; list-style: none }

.voter {
  margin: 0;
  padding: 0.05rem 0.55rem;
  border-radius: 3px;
  background: var(--paper);
  color: var(--ink);
  font-size: 0.85rem;
  overflow-wrap: anywhere;
}

.buttons { display: flex; align-items: center; gap: 0.4rem }

.bar {
  position: absolute;
  inset-block-end: 0;
  inset-inline-start: 0;
  height: 6px;
  background: var(--paper);
  transition: width 0.5s ease;
}

@media (max-width: 40rem) {
  .option { grid-template-columns: 3.75rem minmax(0, 1fr) auto; column-gap: 0.6rem; padding-inline: 0.7rem }
  .chance strong { font-size: 1.4rem }
  .chance small { font-size: 0.75rem }
  .about h3 { font-size: 1.15rem }
  .buttons { flex-direction: column-reverse }
}
