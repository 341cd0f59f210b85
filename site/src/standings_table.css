.usual { color: var(--usual-luck) }
.wins { color: var(--primary-text) }
.expected { color: var(--expected) }

.gauge { display: block; width: clamp(8rem, 24vw, 20rem); height: 24px; overflow: visible; fill: currentColor }
.gauge .expected { translate: -1.5px }

.legend i { border-radius: 2px; background: currentColor }
.legend .usual { width: 22px; height: 18px }
.legend .wins { width: 22px; height: 8px }
.legend .expected { width: 3px; height: 20px }
