// A week's calendar, on which someone paints their free times. The form and the list beside it do
// the same for a keyboard or a screen reader.
import locale
import time { Date }
import ../../share/span { Span }
import ../../src/free_times { Schedule }
import ./axis { Axis, hour_name }
import ./calendar { Calendar, Part }

const cell_minutes = 30

// `day` is a column, and `clock` is when the cell starts.
data Cell { day: Int, clock: Int }

// A stroke covers the rectangle between two cells. One that starts on a free time erases.
data Stroke { first: Cell, last: Cell, is_erasing: Bool = false }

fn cell_under(event: PointerEvent, axis: Axis) -> Cell {
  rows = axis.hour_count() * 60 / cell_minutes
  row = (F64(rows) * event.y / event.height).floor().to_int_clamped(0, rows - 1)
  day = (7.0 * event.x / event.width).floor().to_int_clamped(0, 6)
  Cell { day, clock: axis.first_hour * 60 + row * cell_minutes }
}

fn Stroke.spans(self, calendar: Calendar, days: [Date]) -> List<Span> {
  (from, until) = (min(@first.clock, @last.clock), max(@first.clock, @last.clock) + cell_minutes)
  covered = days[min(@first.day, @last.day)..max(@first.day, @last.day) + 1]
  covered.filter_map(day => calendar.span_at(day, from, until)).filter(it => it.end > calendar.now)
}

// Applies the changes that are still on their way to the server, so that a stroke shows at once.
fn with_pending(saved: [Span]) -> List<Span> {
  offers = Server.free_times.offer.pending.map(call => (call.number, call.args.spans, false))
  withdrawals = Server.free_times.withdraw.pending.map(call => (call.number, call.args.spans, true))
  var free: List<Span> = copy saved
  for (_, spans, is_erasing) in (offers + withdrawals).sorted_by(call => call.0) {
    free = painted(free, spans, is_erasing)
  }

  free
}

fn painted(free: [Span], spans: [Span], is_erasing: Bool) -> List<Span> {
  var changed: List<Span> = copy free
  for one in spans {
    changed = if is_erasing { span.minus(changed, one) } else { span.plus(changed, one) }
  }

  changed
}

// `others` has the other housemates' free times, which may overlap.
pub view WeekGrid(calendar: Calendar, days: List<Date>, mine: Schedule, others: List<Span>) {
  var stroke: Stroke? = none
  live axis = Axis.around(days.flat_map(day => calendar.parts_on(day, mine.free)))
  live free = painted(
    with_pending(mine.free),
    @stroke?.spans(calendar, days) else [],
    @stroke?.is_erasing else false,
  )

  fn begin(cell: Cell) {
    dot = Stroke { first: cell, last: cell }
    is_erasing = dot.spans(calendar, days).any(it => @free.any(marked => marked.overlaps(it)))
    @stroke = Stroke { ..dot, is_erasing }
  }

  // Erasing goes around confirmed jobs, since leaving one is a decision of its own.
  fn finish() {
    finished = @stroke.take() else return
    spans = finished.spans(calendar, days)
    if finished.is_erasing {
      Server.free_times.withdraw(painted(spans, mine.booked.map(job => job.span), is_erasing: true))
    } else if not spans.is_empty() {
      Server.free_times.offer(spans)
    }
  }

  <div class="week" aria-hidden="true" style.--hours="{@axis.hour_count()}">
    <div class="days">
      for day in days key day {
        <div class.today={day == calendar.today()}>
          <small>{locale.date(day, style: :short_weekday)}</small>
          <b>"{day.day}"</b>
        </div>
      }
    </div>
    <div class="axis">
      for hour in @axis.labeled() { <small>{hour_name(hour)}</small> }
    </div>
    <div
      class="surface"
      on.pointerdown={if event.button == 0 { begin(cell_under(event, @axis)) }}
      on.pointermove={if edit @stroke is some(stroke) { stroke.last = cell_under(event, @axis) }}
      on.pointerup={finish()}
      on.pointercancel={@stroke = none}
    >
      for day in days key day {
        <Column
          calendar={calendar}
          day={day}
          axis={@axis}
          mine={Schedule { ..mine, free: @free }}
          others={others}
        />
      }
    </div>
  </div>
  <div class="legend" aria-hidden="true">
    <span><i class="free"></i>"You're free"</span>
    <span><i class="booked"></i>"Your jobs"</span>
    <span><i class="others"></i>"Others are free (stronger is more)"</span>
  </div>
}

view Column(calendar: Calendar, day: Date, axis: Axis, mine: Schedule, others: List<Span>) {
  live jobs = mine.booked
    .flat_map(job => calendar.parts_on(day, [job.span]).map(part => (job, part)))
    .sorted_by(((_, part)) => part.from)
  live taken = @jobs.map(((_, part)) => on_the_clock(part))

  <div class="column">
    for i, part in calendar.parts_on(day, others) key i {
      <Block class="others" axis={axis} part={part}/>
    }
    for part in calendar.parts_on(day, mine.free) {
      <Block
        class="free"
        axis={axis}
        part={part}
        label={calendar.free_times(part.span)}
        taken={@taken}
      />
    }
    for i, (job, part) in @jobs key job.job_id {
      <Block class="booked" axis={axis} part={part} label={job.title} taken={@taken[i + 1..]}/>
    }
    for part in calendar.parts_on(day, [Span { start: 0, end: calendar.now }]) {
      <Block class="past" axis={axis} part={part}/>
    }
  </div>
}

// `taken` has where the jobs that are drawn after it lie on the clock.
view Block(axis: Axis, part: Part, label: Str = "", taken: List<Span> = [], ...div) {
  <div
    style.top="{axis.offset(part.from)}%"
    style.height="{axis.extent(part.from, part.until)}%"
    ...
  >
    if not label.is_empty() {
      <Label text={label} block={on_the_clock(part)} taken={taken}/>
    }
  </div>
}

// Labels are placed by the clock, since both passes of an hour that it repeats are drawn together.
fn on_the_clock(part: Part) -> Span { Span { start: part.from, end: part.until } }

// No label is taller than this much of the calendar.
const label_minutes = 105

// It goes in the block's first gap between jobs that's sure to hold it, or else in the longest.
view Label(text: Str, block: Span, taken: List<Span>) {
  gaps = painted([block], taken, is_erasing: true)
  gap = gaps.max_by(it => min(it.minutes(), label_minutes)) else return
  reach = Span { ..block, end: max(block.end, block.start + label_minutes) }

  <div
    class="gap"
    class.near-job={taken.any(job => job.overlaps(reach))}
    style.--from="{gap.start - block.start}"
    style.--minutes="{gap.minutes()}"
  >
    <span>{text}</span>
  </div>
}
