@import "stet/look";

@palette { color: #e2b659; gray: cool }

:root {
  --font-heading: "Iowan Old Style", "Palatino Linotype", Palatino, Georgia, "Liberation Serif", serif;
  --night: #12202a;
  --brass: #e2b659;
  --cream: #fff7e6;
  --faint: #a9bac4;
  --gutter: clamp(0.75rem, 2vw, 1.5rem);
}

.compartment-0 { --compartment: #ff9d8a }
.compartment-1 { --compartment: #ffd772 }
.compartment-2 { --compartment: #7fe0c3 }
.compartment-3 { --compartment: #a9b8ff }

/* The first coat is the guide's, and there's one for each party of the largest group. */
.coat-0 { --coat: #fffaf0 }
.coat-1 { --coat: #ff7a6b }
.coat-2 { --coat: #4fc3f0 }
.coat-3 { --coat: #ffc933 }
.coat-4 { --coat: #b48cf2 }
.coat-5 { --coat: #6fd67c }
.coat-6 { --coat: #ff8fc7 }
.coat-7 { --coat: #ff9d3c }
.coat-8 { --coat: #3ed6c2 }
.coat-9 { --coat: #7591ff }
.coat-10 { --coat: #c8e04e }
.coat-11 { --coat: #e06ad4 }
.coat-12 { --coat: #9db4c7 }
.coat-13 { --coat: #e8404f }
.coat-14 { --coat: #b5ecff }
.coat-15 { --coat: #c9a27a }
.coat-16 { --coat: #3fa65a }
[class*="coat-"] { --seam: color-mix(in oklab, var(--coat) 55%, #2a1630) }

main {
  display: grid;
  grid-template: auto minmax(13rem, 1fr) auto / minmax(0, 1fr);
  min-height: 100dvh;
  background: var(--night);
  color: var(--cream);
}

main > header {
  display: grid;
  grid-template-columns: 1fr auto 1fr;
  align-items: center;
  gap: 0.5rem 1rem;
  padding: 0.6rem var(--gutter);
}

h1 { margin: 0; color: var(--brass); font-size: 1.7rem; font-weight: 500; line-height: 1.15 }
hgroup p { margin: 0; color: var(--faint); font-size: 0.875rem }

button { touch-action: manipulation }
button.primary { background: var(--brass); color: var(--night) }
button.primary:hover { background: #f3cd7c }

@media (max-width: 56rem) {
  main > header { gap: 0.2rem 1rem; padding-block: 0.4rem }
  h1 { font-size: 1.35rem }
  hgroup p { display: none }
}

@media (max-width: 50rem) {
  main > header { grid-template-columns: 1fr; text-align: center }
}

@media (max-height: 30rem) {
  main { grid-template-rows: auto minmax(9rem, 1fr) auto }
  main > header { padding-block: 0.25rem }
}

/* A phone that's held sideways has no height to spare for stacking things. */
@media (max-height: 30rem) and (min-width: 35rem) and (max-width: 50rem) {
  main > header { grid-template-columns: 1fr auto; gap: 0 0.5rem; text-align: start }
}
