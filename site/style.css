@import "stet/look";

@palette { color: #b8501e; gray: warm }

:root {
  --radius: 0.7rem;
  --font-heading: "Iowan Old Style", "Palatino Linotype", Palatino, Georgia, serif;
  --paper: light-dark(#fbf7f1, #171310);
  --booked: #a9481b;
  --free: #26796a;
}

/* A name or a title may be one long word, and may turn up in any sentence. */
body { background: var(--paper); overflow-wrap: anywhere }
h1 { font-size: 1.9rem }
h2 { font-size: 1.2rem }
small:not(.field-error) { color: var(--muted-foreground) }
.brand { min-width: 0; font-family: var(--font-heading) }

/* The bar is one line high, so its names are shortened and don't wrap. */
.shell > header a > span:last-child { max-width: 16rem; overflow: hidden; text-overflow: ellipsis; white-space: nowrap }
@media (width > 48rem) {
  .shell > header > nav { min-width: max-content }
  .shell > header :is(.row, .person) { min-width: 0; flex-wrap: nowrap }
}

/* A button that moves one job on. A list has many, so they're quieter than a primary one. */
.next-step { background: color-mix(in oklab, var(--primary) 14%, var(--card)); color: var(--primary-text); font-weight: 600 }
.next-step:hover { background: var(--primary); color: var(--primary-foreground) }

/* Someone's initials, and their name. */
.person { display: inline-flex; align-items: center; gap: 0.45rem; color: inherit; text-decoration: none }
.person .name { white-space: normal }
.crew { display: flex; flex-wrap: wrap; gap: 0.4rem 1rem }

.signed-out { visibility: hidden }

/* Two fields side by side. */
.pair { display: grid; grid-template-columns: repeat(2, minmax(0, 1fr)); gap: 0.75rem }

/* A main column, and a narrow one that goes under it on a small screen. */
.with-aside { display: grid; grid-template-columns: minmax(0, 1fr); align-items: start; gap: 1.5rem }
@media (width >= 62rem) { .with-aside { grid-template-columns: minmax(0, 1fr) 20rem } }

/* The key to a chart's colors. */
.legend { display: flex; flex-wrap: wrap; gap: 0.3rem 1.2rem; color: var(--muted-foreground); font-size: 0.85rem }
.legend span { display: inline-flex; align-items: center; gap: 0.4rem }
.legend i { width: 0.9rem; height: 0.9rem; border-radius: 0.25rem }
