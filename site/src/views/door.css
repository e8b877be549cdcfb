.threshold { fill: var(--brass) }
.mat path { fill: color-mix(in oklab, var(--compartment) 26%, #17252e) }
.mat text { fill: var(--compartment); opacity: 0.55; font: 44px var(--font-heading); text-anchor: middle }
.inlay { fill: none; stroke: var(--brass); stroke-width: 1.5; opacity: 0.3 }

.blur { fill: #d5f4fa1c }
.frame { fill: none; stroke: var(--brass); stroke-width: 9; stroke-linecap: round }
.pane { fill: none; stroke: #d5f4fa; stroke-width: 5 }
.push-plate { stroke: #f6dc9a; stroke-width: 11; stroke-linecap: round }
.hub { fill: var(--brass); stroke: #8f6a28; stroke-width: 2 }
.hub-star { fill: #fff3cf }

.drum .frame { stroke: #b98b3a; stroke-width: 14 }
.drum .pane { stroke: #b4e4ee; stroke-width: 8 }
