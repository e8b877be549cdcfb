.captions { pointer-events: none; stroke-linecap: round; stroke-linejoin: round; text-anchor: middle }

.question, .exclamation { fill: #ffe066; stroke: var(--night); stroke-width: 5; paint-order: stroke; font-size: 28px; font-weight: 800 }
.heart { fill: #f5385f; stroke: white; stroke-width: 2 }

.pole { stroke: #3a2418; stroke-width: 4 }
.pennant { fill: #ffd21f; stroke: #3a2418; stroke-width: 2.5 }
.flag circle { fill: #e0463c }

.bubble { fill: white; stroke: var(--night); stroke-width: 1.5 }
.bubble text { fill: var(--night); stroke: none; font-size: 18px; font-weight: 600 }

@media (prefers-reduced-motion: no-preference) {
  .bubble { animation: pop 0.25s cubic-bezier(0.3, 1.6, 0.6, 1) }
}

@keyframes pop { from { scale: 0.3 } }
