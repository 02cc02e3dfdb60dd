ol { display: grid; gap: 0.9rem; margin: 0; padding: 0; list-style: none }
li { display: grid; grid-template-columns: minmax(0, 1fr) auto; align-items: center; gap: 0.35rem; margin: 0 }

.bar { grid-column: 1 / -1; display: flex; height: 0.45rem; overflow: hidden; border-radius: 1rem; background: var(--muted) }
.done { background: var(--primary) }
.booked { background: color-mix(in oklab, var(--primary) 38%, var(--card)) }
