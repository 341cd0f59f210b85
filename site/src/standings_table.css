.usual { height: 1.2rem; border-radius: 4px; background: var(--usual-luck) }
.wins { height: 0.5rem; border-radius: 2px; background: var(--primary-text) }
.expected { width: 3px; height: 1.5rem; border-radius: 2px; background: var(--expected) }

.gauge { position: relative; display: flex; align-items: center; width: clamp(8rem, 24vw, 20rem); height: 1.5rem }
.gauge i { position: absolute }
.gauge .expected { margin-inline-start: -1.5px }

.legend { gap: 0.25rem 1.5rem; font-size: 0.85rem }
.legend span { display: inline-flex; align-items: center; gap: 0.5rem }
.legend :is(.usual, .wins) { width: 1.4rem }
