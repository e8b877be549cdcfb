dl { display: flex; gap: 1.5rem; margin: 0; font-variant-numeric: tabular-nums; white-space: nowrap }
dl > div { position: relative; display: flex; flex-direction: column-reverse; align-items: center; min-width: 2.6rem }
dt { color: var(--faint); font-size: 0.8rem; font-weight: 400 }
dd { margin: 0; font-size: 1.6rem; font-weight: 700; line-height: 2rem }

.plus::before, .equals::before {
  position: absolute;
  top: 0;
  left: -1.5rem;
  width: 1.5rem;
  color: var(--faint);
  font-size: 1.2rem;
  line-height: 2rem;
  text-align: center;
}

.plus::before { content: "+" }
.equals::before { content: "=" }
#total { color: var(--brass) }

.riders { display: flex; gap: 3px; font-size: 1.15rem }
.riders span { width: min(2.7rem, 9.5vw); border-radius: 0.5rem; background: var(--compartment); color: var(--night); text-align: center }
.riders small { color: inherit; font-size: 0.65rem; line-height: 1 }
.riders .vacant { background: color-mix(in oklab, var(--compartment) 16%, var(--night)); color: var(--compartment) }

.mishaps { justify-self: end; gap: 1.1rem }
.mishaps dd { font-size: 1.15rem }

/* Without room for a row of them beside the headcount, the mishaps go two by two. */
@media (max-width: 66rem) {
  .mishaps { display: grid; grid-template-columns: auto auto; gap: 0 0.8rem }
  .mishaps > div { flex-direction: row; gap: 0.35rem }
  .mishaps dd { font-size: 0.8rem; line-height: 1 }
}

@media (max-width: 50rem) {
  .headcount { justify-self: center; gap: 1rem }
  .plus::before, .equals::before { left: -1rem; width: 1rem }
  .mishaps { display: flex; flex-wrap: wrap; grid-column: 1 / -1; justify-self: center }
}

/* A second row would take the card's room, so even three-figure counts have to fit in one. */
@media (max-width: 27rem) {
  .mishaps { justify-self: stretch; justify-content: space-evenly; gap: 0 0.25rem; margin-inline: -0.25rem }
  .mishaps > div { gap: 0.15rem }
  .mishaps dt, .mishaps dd { font-size: 0.7rem }
}

/* On a phone that's held sideways, the headcount stands beside the title and the mishaps. */
@media (max-height: 30rem) and (min-width: 35rem) and (max-width: 50rem) {
  .headcount { grid-area: 1 / 2 / 3 / 3 }
  .headcount > div { min-width: 2rem }
  .riders span { width: 2.2rem }
  .mishaps { display: grid; grid-column: 1; justify-self: start }
  .mishaps dt, .mishaps dd { font-size: 0.7rem; line-height: 1.1 }
}
