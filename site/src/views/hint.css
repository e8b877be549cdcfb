.hint { pointer-events: none }
path { fill: none; stroke: #ff5a4d; stroke-width: 7; stroke-linecap: round; stroke-linejoin: round }

p {
  position: absolute;
  margin: 0;
  border: 0.11em solid var(--brass);
  background: var(--night);
  font-size: max(11px, 19 * var(--centimeter));
  font-weight: 600;
  line-height: 1.2;
  text-align: center;
}

span { white-space: nowrap }

/* The words lie on the hotel's wall, which is as far as they can be from the mouths. */
.wide-shot {
  top: calc(50% - 275 * var(--centimeter));
  left: 50%;
  translate: -50% -50%;
  padding: 0.2em 0.7em;
  border-radius: 1em;
}

.tall-shot {
  top: 50%;
  right: calc(50% + var(--door-radius));
  translate: 0 -50%;
  width: min-content;
  padding: 0.3em 0.2em;
  border-radius: 0.5em;
}
