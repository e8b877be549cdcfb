.captions { pointer-events: none; stroke-linecap: round; stroke-linejoin: round; text-anchor: middle }

.question, .exclamation { fill: #ffe066; stroke: var(--night); stroke-width: 5; paint-order: stroke; font-size: 28px; font-weight: 800 }
.heart { fill: #f5385f; stroke: white; stroke-width: 2 }

.pole { stroke: #3a2418; stroke-width: 4 }
.pennant { fill: #ffd21f; stroke: #3a2418; stroke-width: 2.5 }
.flag circle { fill: #e0463c }
