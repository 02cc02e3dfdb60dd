.week { --hour: 2rem; display: grid; grid-template-columns: auto minmax(0, 1fr); gap: 0.4rem; user-select: none }
@media (pointer: coarse) { .week { --hour: 3.25rem } }

.days, .surface { grid-column: 2; display: grid; grid-template-columns: repeat(7, minmax(0, 1fr)) }
.days div { display: grid; justify-items: center; line-height: 1.25 }
.days b { font-family: var(--font-heading); font-size: 1.2rem }
.today, .days .today small { color: var(--primary-text) }

.axis { display: grid; grid-auto-rows: 1fr; text-align: end }
.axis small { font-size: 0.72rem; translate: 0 -0.7em }

.surface {
  height: calc(var(--hours) * var(--hour));
  overflow: hidden;
  border-radius: 0.4rem;
  outline: 1px solid var(--border);
  background: linear-gradient(to top, var(--border) 1px, transparent 0) 0 0 / 100% var(--hour);
  cursor: cell;
}
.column { position: relative; pointer-events: none }
.column + .column { border-inline-start: 1px solid var(--border) }
.column > div { position: absolute; inset-inline: 0; overflow: hidden }
.column > :is(.free, .booked) { inset-inline: 2px 14%; border-radius: 0.3rem }

.gap { margin-top: calc(var(--from) * var(--hour) / 60); height: calc(var(--minutes) * var(--hour) / 60) }
/* In a free time or near a job, a label shows whole or not at all. One that's too tall wraps away, out of sight. */
.free .gap, .near-job { display: flex; flex-flow: column wrap; column-gap: 100vw; overflow: clip }
.free .gap::before, .near-job::before { content: "" }
.column span { display: block; width: 100%; padding: 0.1rem 0.3rem 0; color: white; font-size: 0.7rem; font-weight: 600; line-height: 1.2 }
.booked span { overflow: hidden; text-overflow: ellipsis; white-space: nowrap }
@media (width < 40rem) { .column span { display: none } }

.free { background: var(--free) }
.booked { background: var(--booked) }
.others { background: light-dark(rgb(226 174 67 / 22%), rgb(226 174 67 / 13%)) }
.legend .others { background: rgb(226 174 67 / 45%) }
.past {
  background: repeating-linear-gradient(135deg, transparent 0 5px, var(--border) 5px 6px),
    color-mix(in oklab, var(--card) 55%, transparent);
}
