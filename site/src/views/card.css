.tourist {
  --margin: 0.6rem;
  position: absolute;
  inset: auto auto var(--margin) var(--margin);
  width: min(21rem, 100% - 2 * var(--margin));
  padding: 0.6rem 0.85rem;
  border: 2px solid var(--coat);
  border-radius: 0.9rem;
  background: var(--night);
  font-size: 0.85rem;
  line-height: 1.35;
}

/* The card is over the street unless it says otherwise. The lobby is on the right of a wide
   picture, and at the top of a tall one. */
.wide-shot { max-width: calc(50% - var(--door-radius) - 2 * var(--margin)) }
.over-lobby { right: var(--margin); left: auto }
.tall-shot.over-lobby { top: var(--margin); bottom: auto }

h2 { width: fit-content; margin: 0; color: var(--coat); font-size: 1.35rem }
p { margin: 0 }
button { position: absolute; top: 1.125rem; right: 1.125rem; translate: 50% -50% }
.build { color: var(--faint) }
.story { margin-block: 0.35rem }

.verdict, .opening { --verdict: #ff8577 }
.dares { --verdict: #4fe08b }
strong { color: var(--verdict) }

.gauge { display: block; width: 100%; height: 12px; margin-top: 0.2rem }
.track { fill: #fff2 }
.seen { fill: var(--verdict) }
.needed { stroke: white; stroke-width: 3 }

.opening { fill: none; stroke: var(--verdict); stroke-width: 10; opacity: 0.85 }
.halo { fill: none; stroke: white; stroke-width: 3 }
.halo :first-child { stroke: var(--night); stroke-width: 7 }

/* The smallest upright phone has only 82 pixels between the door and the stage's edge. */
@media (max-height: 30rem), (max-width: 48rem) and (max-height: 48rem) {
  .tourist {
    --margin: 3px;
    display: flex;
    flex-wrap: wrap;
    align-items: baseline;
    column-gap: 0.5em;
    padding: 0.2em 2.25rem 0.2em 0.6em;
    border-radius: 0.6rem;
    font-size: clamp(11px, 3.4cqmin, 0.85rem);
    line-height: 1.2;
  }

  h2 { font-size: 1.3em; line-height: 1.1 }
  .story, .verdict { width: 100%; margin: 0 }
  .gauge { height: 8px; margin: 0 }
}
