.tourist {
  position: absolute;
  inset: auto auto 0.6rem 0.6rem;
  width: min(21rem, 100% - 1.2rem);
  padding: 0.55rem 0.85rem;
  border: 2px solid var(--coat);
  border-radius: 0.9rem;
  background: var(--night);
  font-size: 0.85rem;
  line-height: 1.35;
}

@media (orientation: portrait), (max-height: 40rem) {
  .makes-way { inset: 0.6rem 0.6rem auto auto }
}

h2 { margin: 0; color: var(--coat); font-size: 1.35rem }
p { margin: 0 }
button { position: absolute; top: 0.3rem; right: 0.3rem }
.build { color: var(--faint) }
.story { margin-block: 0.35rem }

.verdict, .opening { --verdict: #ff8577 }
.dares { --verdict: #4fe08b }
strong { color: var(--verdict) }

.gauge { display: block; width: 100%; height: 12px; margin-top: 0.2rem }
.track { fill: #fff2 }
.seen { fill: var(--verdict) }
.needed { stroke: white; stroke-width: 3 }

.opening { fill: none; stroke: var(--verdict); stroke-width: 10; opacity: 0.85 }
.halo { fill: none; stroke: white; stroke-width: 3 }
.halo :first-child { stroke: var(--night); stroke-width: 7 }

@media (max-height: 30rem) {
  .tourist { width: 17rem; padding: 0.3rem 0.6rem; font-size: 0.7rem }
  h2 { font-size: 1.1rem }
}
