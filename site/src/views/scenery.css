.road { fill: #2b3646 }
.joints { stroke: #4d5c70; stroke-width: 2 }
.curb { stroke: #8895a6; stroke-width: 14; stroke-dasharray: 88 2 }
.lane { stroke: #c9ccc4; stroke-width: 8; stroke-dasharray: 90 70 }
.windows { stroke: #27485c; stroke-width: 10; stroke-dasharray: 70 11 }

.carpet { fill: #962f3c }
.rug { fill: #2c6a68 }
.ray { fill: var(--brass); opacity: 0.35 }
.trim { fill: none; stroke: var(--brass); stroke-width: 2.5 }
.lettering { fill: var(--brass); font-family: var(--font-heading); letter-spacing: 4px; text-anchor: middle }

.raised > :first-child { stroke: #0002; stroke-width: 10; paint-order: stroke }
.wall { fill: #1d323d; stroke: #b98b3a; stroke-width: 3 }
.pot { fill: #4a3326; stroke: #c58a4a; stroke-width: 6 }
