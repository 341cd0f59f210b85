.drawn-slip {
  min-width: 70%;
  max-width: 95%;
  margin-block: 0.5rem;
  padding: 1.1rem 1.4rem;
  border-radius: 4px;
  background: var(--paper);
  box-shadow: 0 10px 24px -8px #0006;
  color: var(--ink);
  rotate: -3deg;
}

.drawn-slip h2 { color: inherit; font-size: 2rem; line-height: 1.15 }
.drawn-slip p { margin: 0.3rem 0 0 }
strong { display: block; color: var(--primary-text) }

.latest-result { display: grid; gap: 0.15rem; padding: 0.75rem 1rem; border-inline-start: 0.5rem solid var(--paper) }
.latest-result > * { margin: 0 }

@media (prefers-reduced-motion: no-preference) {
  .drawn-slip { animation: rise 0.7s cubic-bezier(0.2, 0.9, 0.3, 1.2) }
}

@keyframes rise { from { translate: 0 9rem; scale: 0.2; rotate: 70deg; opacity: 0 } }
