footer {
  display: grid;
  grid-template-columns: 1fr auto 1fr;
  align-items: center;
  gap: 0.5rem 1rem;
  padding: 0.7rem var(--gutter);
}

[role=group] { display: flex; gap: 0.5rem }
.door-buttons button { min-height: 2.75rem; padding-inline: 1.1rem; border-radius: 2rem }
.brake[aria-pressed=true] { background: #b8322f; border-color: #ff9c8f; color: white }

.speed { display: grid; margin: 0; line-height: 1.2; white-space: nowrap }
.speed strong { font-size: 1.2rem; font-variant-numeric: tabular-nums }
.speed small { color: var(--faint) }

.tour-buttons { justify-self: end; gap: 0 }

/* The words are still there for a screen reader. */
@media (max-width: 78rem) {
  .words { position: absolute; width: 1px; overflow: hidden; clip-path: inset(50%) }
}

/* Stet's look enlarges buttons for a finger, and a phone only has room for them to be taller. */
@media (pointer: coarse) and (max-width: 56rem) {
  .speed small { font-size: 0.8rem }
  .door-buttons button { font-size: 0.875rem }
  .tour-buttons > :global(button) { width: 2.25rem; min-width: 0; padding-inline: 0 }
}

@media (max-width: 50rem) {
  footer { grid-template-columns: 1fr auto; row-gap: 0.25rem; padding-block: 0.4rem }
  .door-buttons { grid-area: 2 / 1 / 3 / 3; gap: 0.3rem }
  .door-buttons button { flex: auto; gap: 0.25rem; padding-inline: 0.3rem }
}

@media (max-height: 30rem) {
  footer { padding-block: 0.25rem }
}

/* On a phone that's held sideways, the controls share one row. */
@media (max-height: 30rem) and (min-width: 35rem) and (max-width: 50rem) {
  footer { grid-template-columns: 5.75rem 1fr auto; column-gap: 0.4rem }
  .door-buttons { grid-area: auto }
  .door-buttons button { gap: 0.15rem; font-size: 0.75rem }
  .speed small { font-size: 0.7rem }
}
