.band { --elastic: #ffe066; pointer-events: none; stroke: var(--night); stroke-linecap: round }
.slipping { --elastic: #ff5a4d }
.elastic { stroke: var(--elastic) }
circle { fill: var(--elastic); stroke-width: 2 }
