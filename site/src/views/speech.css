.bubble { fill: white; stroke: var(--night); stroke-width: 1.5 }
.joint { stroke: none }
text { fill: var(--night); stroke: none; font-size: 18px; font-weight: 600 }

@media (prefers-reduced-motion: no-preference) {
  .bubble { animation: appear 0.15s }
}

@keyframes appear { from { opacity: 0 } }
