.job { display: grid; grid-template-columns: auto minmax(0, 1fr); gap: 0.8rem 1rem; padding: 1rem }
.about { display: grid; align-content: start; gap: 0.15rem }
.job > *, .about > * { margin: 0 }
h3 { font-size: 1.15rem }
h3 a { color: inherit; text-decoration: none }
h3 a:hover { color: var(--primary-text); text-decoration: underline }
h3 a::after { content: "\a0›" / ""; color: var(--muted-foreground) }
.when { display: flex; flex-wrap: wrap; align-items: center; gap: 0 0.6rem; font-weight: 600 }

footer, .below { grid-column: 1 / -1 }
footer {
  display: flex;
  flex-wrap: wrap;
  align-items: center;
  justify-content: space-between;
  gap: 0.6rem 1rem;
  padding-top: 0.8rem;
  border-top: 1px solid var(--border);
}
.buttons { display: flex; flex-wrap: wrap; gap: 0.25rem }
.buttons:empty { display: none }

.tile {
  display: grid;
  place-content: center;
  width: 3.6rem;
  height: 3.9rem;
  border-radius: var(--radius);
  background: color-mix(in oklab, var(--primary) 12%, transparent);
  color: var(--primary-text);
  line-height: 1.15;
  text-align: center;
}
.tile span { font-size: 0.72rem; font-weight: 600; letter-spacing: 0.06em; text-transform: uppercase }
.tile b { font-family: var(--font-heading); font-size: 1.6rem }
.tile.undated { border: 1.5px dashed var(--border); background: none; color: var(--muted-foreground) }
.confirmed .tile { background: var(--booked); color: white }
