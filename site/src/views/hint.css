.hint { pointer-events: none }
.hint rect { fill: var(--night); stroke: var(--brass); stroke-width: 2 }
.hint text { fill: var(--cream); font-size: 19px; font-weight: 600; text-anchor: middle }
.hint path { fill: none; stroke: #ff5a4d; stroke-width: 6; stroke-linecap: round; stroke-linejoin: round }
