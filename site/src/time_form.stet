// The form for adding or withdrawing a free time, once or for several weeks.
import calls
import time { Date, TimeOfDay }
import widgets/toasts
import ../../share/clock { clock_of, closing_clock_of }
import ../../share/span { Span }
import ../../src/free_times
import ./calendar { add_days, Calendar }
import ./layout { Field }

table Repeat   | label: Str                  | days: Int {
  once         | "Just this once"            | 1
  weekdays     | "Every weekday for 4 weeks" | 28
  four_weeks   | "Weekly for 4 weeks"        | 28
  twelve_weeks | "Weekly for 12 weeks"       | 84
}

fn Repeat.dates(self, first: Date) -> List<Date> {
  first.through(add_days(first, @days - 1)).filter(date => {
    if self is :weekdays { date.weekday() <= 5 } else { date.weekday() == first.weekday() }
  })
}

data Entry { day: Date, from: TimeOfDay, until: TimeOfDay, repeat: Repeat }

// Each date is converted by itself, so a repeat keeps its hours when the clocks change.
fn Entry.spans(self, calendar: Calendar) -> List<Span> {
  (from, until) = (clock_of(@from), closing_clock_of(@until))
  if until <= from {
    fail calls.invalid("End later than you start.", field: "until")
  }

  spans = @repeat.dates(@day).filter_map(date => calendar.span_at(date, from, until))
  if spans.is_empty() { fail calls.invalid("The clocks skip that time.") }

  ahead = spans.filter(span => span.end > calendar.now)
  if ahead.is_empty() { fail calls.invalid("That time has already passed.") }
  ahead
}

pub view TimeForm(calendar: Calendar, first_day: Date) {
  action save(entry: Entry, is_free: Bool) {
    skip if running

    spans = entry.spans(calendar)
    if is_free {
      await Server.free_times.offer(spans)
    } else {
      await Server.free_times.withdraw(spans)
    }

    verb = if is_free { "Added" } else { "Withdrawn" }
    more = if spans.size > 1 { ", and {spans.size - 1} more" } else { "" }
    toasts.show("{verb}: {calendar.free_when(spans[0])}{more}.", kind: :success)
  }

  <form class="card" on.submit={save(form)}>
    <h2>"Type in a time"</h2>
    <Field
      label="Day"
      name="day"
      type="date"
      value="{first_day}"
      max="{add_days(calendar.today(), 365)}"
      required
    />
    <div class="pair">
      <Field label="From" name="from" type="time" value="18:00" required/>
      <Field label="Until" name="until" type="time" value="20:00" required/>
    </div>
    <label>
      "Repeat"
      <select name="repeat" value="once">
        for repeat in Repeat.all { <option value={repeat.name}>{repeat.label}</option> }
      </select>
    </label>
    <div class="row">
      <button class="primary" name="is_free" value="true">"I'm free"</button>
      <button name="is_free" value="false">"I'm not free"</button>
    </div>
  </form>
}
