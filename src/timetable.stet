// Which minutes lie within a job's dates and hours. Each minute goes by what the calendar and the
// clock at home show then, so an hour that the clocks repeat counts twice.
import zone { Zone }
import ../share/job { Details }
import ../share/limits { Weekday }
import ../share/span { are_apart, has_minute, Minute, minutes_a_day, moment_of, Span }
import ./schedule_spec { is_allowed }

pub type Limit = first_day | last_day | days_of_week | hours

// The first limit that this minute breaks, if there is one.
fn broken_at(job: Details, home: Zone, minute: Minute) -> Limit? {
  claim (result is none) == is_allowed(job, home, minute)

  broken_on_the_wall(job, on_the_wall(home, minute))
}

// Returns the minute at which a clock in UTC would show what the one at home does.
fn on_the_wall(home: Zone, minute: Minute) -> Int {
  minute + home.offset_at(moment_of(minute)).seconds.floor_div(60)
}

fn broken_on_the_wall(job: Details, wall: Int) -> Limit? {
  (day, clock) = (wall.floor_div(minutes_a_day), wall.floor_mod(minutes_a_day))
  weekday = Weekday.all[(day + 3).floor_mod(7)]  // 1970 began on a Thursday.
  if job.dates.first is some(first) and day < first.day_number() { return :first_day }
  if job.dates.last is some(last) and day > last.day_number() { return :last_day }
  if not job.hours.days.is_empty() and not job.hours.days.has(weekday) { return :days_of_week }
  if job.hours.opens() <= clock < job.hours.closes() { none } else { :hours }
}

// A limit that some minute of this span breaks, if there is one.
pub fn broken_during(job: Details, home: Zone, span: Span) -> Limit? {
  claim (result is none) == every minute in span.start..span.end { is_allowed(job, home, minute) }

  for minute in span.start..span.end {
    if broken_at(job, home, minute) is some(limit) { return limit }
  }

  none
}

// The parts of `window` that the job may be done in.
pub fn allowed(job: Details, home: Zone, window: Span) -> List<Span> {
  claim are_apart(result)
  claim every minute: Int {
    has_minute(result, minute) == (window.has(minute) and is_allowed(job, home, minute))
  }

  if not job.has_dates_or_hours() { return [window] }

  var found = List<Span>(), start = window.start
  while start < window.end {
    invariant window.start <= start <= window.end and are_apart(found)
    invariant every minute: Int {
      has_minute(found, minute)
        == (window.start <= minute < start and is_allowed(job, home, minute))
    }

    end = min(next_turn(job, home, start), window.end)
    if broken_at(job, home, start) is none { found = span.plus(found, Span { start, end }) }
    start = end
  }

  found
}

// The answer can only change as the hours open or close, at midnight, or when the clocks do.
fn next_turn(job: Details, home: Zone, minute: Minute) -> Int {
  claim result > minute
  claim every later: Minute {
    if minute <= later < result {
      is_allowed(job, home, later) == is_allowed(job, home, minute)
    }
  } by {
    prove if minute <= later < result {
      broken_at(job, home, later) == broken_at(job, home, minute)
    }
  }

  clock = on_the_wall(home, minute).floor_mod(minutes_a_day)
  (opens, closes) = (job.hours.opens(), job.hours.closes())
  turn = if clock < opens { opens } else if clock < closes { closes } else { minutes_a_day }
  by_the_clock = minute + turn - clock
  change = home.next_change(moment_of(minute)) else return by_the_clock
  min(by_the_clock, max(change.seconds().floor_div(60), minute + 1))
}
