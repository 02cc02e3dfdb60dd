.rows {
  display: grid;
  grid-template-columns: fit-content(30%) minmax(0, 1fr);
  align-items: center;
  gap: 0.5rem 1rem;
}

.axis { grid-column: 2; display: grid; grid-auto-columns: minmax(0, 1fr); grid-auto-flow: column }
.axis small { justify-self: start; white-space: nowrap }
@media (width < 46rem) { .axis small:not(:nth-child(3n + 1)) { visibility: hidden } }

/* On a phone each name goes above its day, which then has the whole width however long that is. */
@media (width < 30rem) {
  .rows { grid-template-columns: minmax(0, 1fr); gap: 0.25rem }
  .axis { grid-column: 1 }
  .track { margin-bottom: 0.4rem }
}

.track {
  position: relative;
  height: 2rem;
  background: linear-gradient(to right, var(--border) 1px, transparent 0) 0 / calc(200% / var(--hours)), var(--paper);
}
.track > :global(div) { position: absolute; inset-block: 0.3rem; min-width: 3px; border-radius: 0.3rem }
.track > .wanted { inset-block: 0 }

.free { background: color-mix(in oklab, var(--free) 55%, var(--card)) }
.booked { background: var(--booked) }
.wanted { border: 2px solid var(--foreground) }
