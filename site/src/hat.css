.hat { width: 100%; max-width: 17rem; overflow: visible; transform-origin: 50% 85% }
.shadow { fill: #0002 }
.brim { fill: #6b3fa0 }
.crown { fill: #512d7e }
.inside { fill: #21122f }
.band { fill: #e9b23c }

.slip { transform-origin: 150px 260px; transition: rotate 0.4s; animation: drop 0.6s ease-out }
.slip rect { fill: var(--paper); stroke: #0003 }
.slip text { fill: var(--ink); font: 700 17px var(--font-heading); text-anchor: middle }

.shaking { animation: shake 0.4s ease-in-out infinite }

@keyframes drop { from { translate: 0 -60px; opacity: 0 } }
@keyframes shake { 25% { rotate: -8deg } 75% { rotate: 8deg } }

@media (max-width: 56rem) { .hat { max-width: 9rem } }
@media (prefers-reduced-motion: reduce) { .slip, .shaking { transition: none; animation: none } }
