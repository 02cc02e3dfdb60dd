// Judges whether a job can be done at a time, by a crew, and says why if it can't.
import calls
import ../share/job { Booking, Details }
import ../share/span { covers, Minute, Span }
import ./access { Viewer }
import ./crews { Proposal }
import ./household
import ./order
import ./schedule_spec
import ./state { State }
import ./timetable { Limit }

// A time that's being confirmed was suggested, so its crew was free once. A typed one may never be.
pub table Purpose | not_free: Str       | busy: Str {
  confirming      | "is no longer free" | "is now confirmed"
  changing_time   | "isn't free"        | "is confirmed"
}

// Fails with the first reason that applies.
pub fn check_time(db: State, viewer: Viewer, wanted: Proposal, now: Minute, purpose: Purpose) {
  Proposal { job_id, details, booking } = wanted
  if booking.span.start < now { fail calls.invalid("That time has already passed.") }
  check_dates_and_hours(db, details, booking.span)
  check_order(db, viewer, details, booking.span.start)

  // While a job has no crew, none that's due comes after it.
  if purpose is :changing_time {
    check_ends_in_time(db, viewer, job_id, booking.span.end, now)
  }

  check_free(db, viewer, job_id, booking, purpose)
}

fn check_dates_and_hours(db: State, job: Details, span: Span) {
  claim succeeds == schedule_spec.is_within_dates_and_hours(db, job, span)

  if timetable.broken_during(job, household.zone_of(db), span) is some(limit) {
    fail calls.invalid(refusal_for(limit))
  }
}

table refusal_for(broken: Limit) -> Str {
  :first_day    => "That time starts before this job's first day."
  :last_day     => "That time runs past this job's last day."
  :days_of_week => "That time is outside this job's days of the week."
  :hours        => "That time is outside this job's hours."
}

fn check_order(db: State, viewer: Viewer, job: Details, start: Int) {
  claim succeeds == schedule_spec.is_in_order(db, job, start)

  for other in order.earlier(access.jobs(db, viewer), job) {
    lead = "This job comes after “{other.details.title}”"
    booking = other.booking else fail calls.invalid("{lead}, which has no confirmed crew.")
    if start < booking.span.end {
      fail calls.invalid("{lead}, which won't have ended by then.")
    }
  }
}

// A later job whose time has ended was confirmed after an earlier crew of this one.
fn check_ends_in_time(db: State, viewer: Viewer, job_id: Text, end: Int, now: Minute) {
  claim succeeds == schedule_spec.ends_in_time(db, job_id, end, now)

  for (_, other) in access.jobs(db, viewer) {
    booking = other.booking else continue
    if other.is_due(now) and other.details.after.has(job_id) and booking.span.start < end {
      fail calls.invalid(
        "“{other.details.title}” comes after this job, and would start before it had ended."
      )
    }
  }
}

fn check_free(db: State, viewer: Viewer, job_id: Text, booking: Booking, purpose: Purpose) {
  claim succeeds
    == every id in booking.crew { schedule_spec.can_work_on(db, job_id, id, booking.span) }

  check_offered(db, viewer, booking, purpose)
  check_no_clash(db, viewer, job_id, booking, purpose)
}

fn check_offered(db: State, viewer: Viewer, booking: Booking, purpose: Purpose) {
  claim succeeds == every id in booking.crew {
    schedule_spec.is_housemate(db, id) and every minute in booking.span.start..booking.span.end {
      schedule_spec.has_offered(db, id, minute)
    }
  }

  for id in booking.crew {
    person = access.person(db, viewer, id)
    if person.has_moved_out { fail calls.invalid("{person.name} has moved out.") }
    if not covers(access.free_times(db, viewer, id), booking.span) {
      fail calls.invalid("{person.name} {purpose.not_free} then.")
    }
  }
}

fn check_no_clash(db: State, viewer: Viewer, job_id: Text, booking: Booking, purpose: Purpose) {
  claim if succeeds {
    every id: Text {
      id == job_id or db.jobs.row(id)?.booking?.clashes_with(booking) != true
    }
  }

  claim succeeds == every id in booking.crew {
    every minute in booking.span.start..booking.span.end {
      not schedule_spec.is_booked_elsewhere(db, job_id, id, minute)
    }
  }

  for (other_id, other) in access.jobs(db, viewer) {
    taken = other.booking else continue
    if other_id == job_id or not taken.span.overlaps(booking.span) { continue }
    if taken.crew.first_where(id => booking.crew.has(id)) is some(id) {
      spec minute_of_both = max(taken.span.start, booking.span.start)
      prove schedule_spec.is_working_on(other, id, minute_of_both)
        and schedule_spec.is_booked_elsewhere(db, job_id, id, minute_of_both)
      name = access.person(db, viewer, id).name
      fail calls.invalid("{name} {purpose.busy} for “{other.details.title}” then.")
    }
  }
}
