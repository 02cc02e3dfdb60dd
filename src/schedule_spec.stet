// What it means, in terms of the saved rows, for someone to be free, for a time to be within a
// job's limits, and for a crew to be workable and fair. The claims about the board, confirming,
// changing a time, free times and email all rest on this.
//
// It reads the tables itself, since a slip in a helper that it shared with the code would go
// unseen.
import tzdata
import zone { LocalTime, Zone }
import server/private_rows
import ../share/job { Booking, Details }
import ../share/span { has_minute, last_minute, moment_of, Span }
import ./state { Job, State }

// ## What to suggest

// The earliest booking from `from` on, with a fair crew. It's none only if no crew could ever do
// it.
pub spec fn is_best(db: State, job: Details, from: Int, answer: Booking?) -> Bool {
  opaque
  if answer is some(found) and not is_suggestible(db, job, from, found) { return false }
  every other: Booking {
    if other.span.start >= from and is_workable(db, job, other) {
      answer is some(found) and found.span.start <= other.span.start
    }
  }
}

pub spec fn is_suggestible(db: State, job: Details, from: Int, booking: Booking) -> Bool {
  booking.span.start >= from and is_workable(db, job, booking) and is_fair(db, job, booking)
}

pub spec fn is_workable(db: State, job: Details, booking: Booking) -> Bool {
  opaque
  booking.is_as_needed(job)
    and is_within_limits(db, job, booking.span)
    and every id in booking.crew { can_work(db, id, booking.span) }
}

// Nobody is picked over a free housemate who has helped less, unless the job requires them.
pub spec fn is_fair(db: State, job: Details, booking: Booking) -> Bool {
  opaque
  every picked in booking.crew {
    every other: Text {
      if not booking.crew.has(other) and can_work(db, other, booking.span) {
        job.required.has(picked) or has_helped_no_more(db, picked, other)
      }
    }
  }
}

pub spec fn next_quarter_hour(now: Moment) -> Int {
  min(max((now.seconds().floor_div(900) + 1) * 15, 0), last_minute)
}

// ## When a job may be done

pub spec fn is_within_limits(db: State, job: Details, span: Span) -> Bool {
  opaque
  is_within_dates_and_hours(db, job, span) and is_in_order(db, job, span.start)
}

// Every job on the list that it comes directly after is confirmed to end by `start`.
pub spec fn is_in_order(db: State, job: Details, start: Int) -> Bool {
  every (id, other) in db.jobs.entries() {
    if job.after.has(id) { other.booking is some(booking) and booking.span.end <= start }
  }
}

// No job that comes directly after it, and whose time hasn't ended, starts before `end`.
pub spec fn ends_in_time(db: State, job_id: Text, end: Int, now: Int) -> Bool {
  every (_, other) in db.jobs.entries() {
    if other.details.after.has(job_id) and other.booking is some(booking) {
      booking.span.end <= now or end <= booking.span.start
    }
  }
}

pub spec fn home_zone(db: State) -> Zone? { tzdata.load(db.household?.zone else "UTC") }

pub spec fn is_within_dates_and_hours(db: State, job: Details, span: Span) -> Bool {
  home_zone(db) is some(home)
    and every minute in span.start..span.end { is_allowed(job, home, minute) }
}

pub spec fn is_allowed(job: Details, home: Zone, minute: Int) -> Bool {
  opaque
  0 <= minute <= last_minute and is_allowed_at(job, home.to_local(moment_of(minute)))
}

spec fn is_allowed_at(job: Details, wall: LocalTime) -> Bool {
  (day, clock) = (wall.date.day_number(), wall.time.ms_since_midnight())
  if job.dates.first is some(first) and day < first.day_number() { return false }
  if job.dates.last is some(last) and day > last.day_number() { return false }
  if job.hours.from is some(from) and clock < from.ms_since_midnight() { return false }
  if job.hours.until is some(until) and 0 < until.ms_since_midnight() <= clock { return false }
  job.hours.days.is_empty() or job.hours.days.any(it => Int(it) + 1 == wall.date.weekday())
}

// ## Who is free

pub spec fn can_work(db: State, id: Str, span: Span) -> Bool {
  is_housemate(db, id) and every minute in span.start..span.end {
    has_offered(db, id, minute) and not is_booked(db, id, minute)
  }
}

// The same, but that this job's own time doesn't count as busy.
pub spec fn can_work_on(db: State, job_id: Text, id: Str, span: Span) -> Bool {
  is_housemate(db, id) and every minute in span.start..span.end {
    has_offered(db, id, minute) and not is_booked_elsewhere(db, job_id, id, minute)
  }
}

pub spec fn is_housemate(db: State, id: Str) -> Bool { db.people.row(id)?.has_moved_out == false }

pub spec fn has_offered(db: State, id: Str, minute: Int) -> Bool {
  db.free_times.row(id) is some(stored)
    and stored.read(private_rows.read_as(id)) is some(times)
    and has_minute(times.spans, minute)
}

pub spec fn is_booked(db: State, id: Str, minute: Int) -> Bool {
  db.jobs.entries().any(((_, job)) => is_working_on(job, id, minute))
}

pub spec fn is_booked_elsewhere(db: State, job_id: Text, id: Str, minute: Int) -> Bool {
  db.jobs.entries().any(((other_id, job)) => other_id != job_id and is_working_on(job, id, minute))
}

pub spec fn is_working_on(job: Job, id: Str, minute: Int) -> Bool {
  booking = job.booking else return false
  booking.crew.has(id) and booking.span.start <= minute < booking.span.end
}

// ## Who has helped

// `sum_by` is the store's running total. That it matches the jobs that are done is only tested.
// It isn't known to return for every id, but a query has already called it for each housemate.
pub spec fn has_helped(db: State, id: Str, minutes: Int) -> Bool {
  if db.done.sum_by(it => it.helped, id) returns done { minutes == done + minutes_booked(db, id) }
}

spec fn has_helped_no_more(db: State, id: Str, other: Str) -> Bool {
  if db.done.sum_by(it => it.helped, id) returns done
      and db.done.sum_by(it => it.helped, other) returns other_done {
    done + minutes_booked(db, id) <= other_done + minutes_booked(db, other)
  }
}

pub spec fn minutes_booked(db: State, id: Str) -> Int {
  db.jobs.entries().sum(((_, job)) => minutes_in(job, id))
}

pub spec fn minutes_in(job: Job, id: Str) -> Int {
  if job.booking is some(booking) and booking.crew.has(id) { job.details.minutes } else { 0 }
}
