// What people can do to a crew. workable.stet judges a time, and falling_through.stet follows a
// call-off down its chain.
import calls { Seen }
import server/backend { Now, Staff, Tx, User }
import ../share/job { Booking, Details }
import ../share/span { Minute, minute_of, Span }
import ./access { Viewer }
import ./crew_mail
import ./falling_through
import ./free_times
import ./order { JobName }
import ./roles
import ./schedule_spec
import ./state { DoneJob, Job, State }
import ./workable

// A job and a crew for it, as someone saw them when they pressed a button.
pub data Proposal { job_id: Text, details: Details, booking: Booking }

// A job and its confirmed crew, if the writer may do this to it.
fn as_saved(db: State, writer: Viewer, job_id: Text, action: access.Action) -> Proposal {
  saved = access.job(db, writer, job_id, action)
  booking = saved.booking else panic("these actions are refused for a job with no crew")
  Proposal { job_id, details: saved.details, booking }
}

// ## Confirming

// A suggestion is never saved, and may be stale or forged by the time that it comes back. So all of
// it is tested again here, in the transaction that saves it.
export mutation confirm(edit db: State, edit tx: Tx, seen: Seen<Proposal>) {
  claim succeeds == may_confirm(old db, old tx, seen.value)
  claim if succeeds {
    db.jobs.row(seen.value.job_id)?.booking == seen.value.booking
  }

  Proposal { job_id, booking, .. } = seen.value
  writer = access.writer(db, tx)
  saved = access.job(db, writer, job_id, :confirm)
  seen.check_unchanged(Proposal { job_id, details: saved.details, booking })
  if not booking.suits(saved.details) {
    fail calls.invalid("That isn't the crew or the length that this job needs.")
  }

  workable.check_time(db, writer, seen.value, minute_of(tx.now), :confirming)
  db.jobs.put(job_id, Job { ..saved, booking, setback: none })
  crew_mail.tell_crew(db, edit tx, seen.value, :confirmed)
}

// The board's suggestions are workable in this same sense, so one that's still true is accepted.
spec fn may_confirm(db: State, tx: Tx, proposal: Proposal) -> Bool {
  job = db.jobs.row(proposal.job_id) else return false
  is_organizer = schedule_spec.is_housemate(db, tx.user_id) and roles.is_organizer(tx.role)
  is_waiting = job.booking is none and db.done.row(proposal.job_id) is none
  is_organizer
    and is_waiting
    and job.details == proposal.details
    and proposal.booking.span.start >= minute_of(tx.now)
    and schedule_spec.is_workable(db, job.details, proposal.booking)
}

// ## Changing the time

// For the form that changes a job's time. It's none once the job has no crew, has left the list or
// its time has ended. A refusal would take the form off the screen.
export query due_job(staff: Staff, db: State, now: Now, id: Text) -> Proposal? {
  claim if succeeds { db.lives_here(staff.id) }

  listings = access.jobs(db, access.organizer(db, staff))
  (_, job) = try listings.first_where(it => it.0 == id and it.1.is_due(minute_of(now)))
  Proposal { job_id: id, details: job.details, booking: try job.booking }
}

// The caller gives only a start, so the crew and the length can't be other than those saved.
export mutation change_time(edit db: State, edit tx: Tx, seen: Seen<Proposal>, start: Minute) {
  spec is_changed = start != seen.value.booking.span.start
  claim succeeds == may_change_time(old db, old tx, seen.value, start)
  claim if succeeds and is_changed {
    has_only_changed_time(old db, db, seen.value.job_id, start)
  } else {
    identical(db, old db)
  }

  // It leaves nobody in two places at once.
  claim if succeeds and is_changed and db.jobs.row(seen.value.job_id)?.booking is some(taken) {
    every id: Text {
      id == seen.value.job_id or db.jobs.row(id)?.booking?.clashes_with(taken) != true
    }
  }

  // It ends by the start of each job that comes after it and is still due.
  claim if succeeds and is_changed and db.jobs.row(seen.value.job_id)?.booking is some(taken) {
    every id: Text {
      if db.jobs.row(id) is some(other)
          and other.details.after.has(seen.value.job_id)
          and other.booking is some(later) {
        later.span.end <= minute_of(tx.now) or taken.span.end <= later.span.start
      }
    }
  }

  claim crew_mail.tell_crew.calls.size == if succeeds and is_changed { 1 } else { 0 }

  (writer, now) = (access.writer(db, tx), minute_of(tx.now))
  current = as_saved(db, writer, seen.value.job_id, :change_time)
  Proposal { job_id, details, booking: left } = current
  is_moved = left.span != seen.value.booking.span
  message: Str? = if is_moved { "This job has meanwhile been given another time." } else { none }
  seen.check_unchanged(current, message: message)
  if not left.is_due(now) {
    fail calls.invalid("This job's time has ended, so it can't be changed.")
  }

  if start == left.span.start { return }

  span = Span.of(start, start + details.minutes)
    else fail calls.invalid("Choose a time within the next year.")
  booking = Booking { span, crew: left.crew }
  moved = Proposal { job_id, details, booking }
  workable.check_time(db, writer, moved, now, :changing_time)
  _ = db.jobs.update(job_id, job => { job.booking = booking })
  crew_mail.tell_crew(db, edit tx, moved, :time_changed(left.span))
}

spec fn may_change_time(db: State, tx: Tx, seen: Proposal, start: Int) -> Bool {
  job = db.jobs.row(seen.job_id) else return false
  is_organizer = schedule_spec.is_housemate(db, tx.user_id) and roles.is_organizer(tx.role)
  is_as_seen =
    job.details == seen.details and job.booking == seen.booking and db.done.row(seen.job_id) is none
  now = minute_of(tx.now)
  if not (is_organizer and is_as_seen and now < seen.booking.span.end) { return false }
  if start == seen.booking.span.start { return true }

  span = Span.of(start, start + job.details.minutes) else return false
  start >= now
    and schedule_spec.is_within_dates_and_hours(db, job.details, span)
    and schedule_spec.is_in_order(db, job.details, start)
    and schedule_spec.ends_in_time(db, seen.job_id, span.end, now)
    and every id in seen.booking.crew { schedule_spec.can_work_on(db, seen.job_id, id, span) }
}

// The job is still confirmed, for the same crew and as long, and nothing else that's saved differs.
spec fn has_only_changed_time(before: State, after: State, job_id: Text, start: Int) -> Bool {
  (some(was), some(now)) = (before.jobs.row(job_id), after.jobs.row(job_id)) else return false
  (some(left), some(taken)) = (was.booking, now.booking) else return false
  taken.span.start == start
    and taken.span.minutes() == left.span.minutes()
    and taken.crew == left.crew
    and (now.details, now.listed_by, now.setback) == (was.details, was.listed_by, was.setback)
    and identical(after, State { ..before, jobs: after.jobs })
    and every id: Text { id == job_id or after.jobs.row(id) == before.jobs.row(id) }
}

// ## The ways that a crew ends

// This may come before the confirmed time, since a crew may get to a job early.
export mutation mark_done(edit db: State, edit tx: Tx, seen: Seen<Proposal>) {
  claim if succeeds {
    is_early = minute_of(tx.now) < seen.value.booking.span.start
    crew_mail.tell_crew.calls.size == if is_early { 1 } else { 0 }
  }

  writer = access.writer(db, tx)
  finished = as_saved(db, writer, seen.value.job_id, :mark_done)
  seen.check_unchanged(finished)
  Proposal { job_id, details, booking } = finished
  db.jobs.remove(job_id)
  db.done.insert(job_id, DoneJob { details, booking, marked_by: writer.id, marked_at: tx.now })
  if minute_of(tx.now) < booking.span.start {
    name = access.person(db, writer, writer.id).name
    crew_mail.tell_crew(db, edit tx, finished, :done_early(name))
  }
}

// The later jobs that would lose their crews along with this one, for the question beforehand.
export query going_too(user: User, db: State, now: Now, id: Text) -> List<JobName> {
  claim if succeeds { db.lives_here(user.id) }

  falling_through.going_with(db, access.viewer(db, user), [id], minute_of(now))
}

// `named` has the ids of the jobs that the question beforehand named, here and in `drop_out`.
export mutation call_off(
  edit db: State,
  edit tx: Tx,
  seen: Seen<Proposal>,
  named: List<Text> = [],
) {
  writer = access.writer(db, tx)
  job_id = seen.value.job_id
  seen.check_unchanged(as_saved(db, writer, job_id, :call_off))
  falling_through.release(edit db, edit tx, [job_id], :called_off, writer.id, :naming(named))
}

// This also withdraws the time, or the same crew would be suggested for it straight away.
export mutation drop_out(
  edit db: State,
  edit tx: Tx,
  seen: Seen<Proposal>,
  named: List<Text> = [],
) {
  writer = access.writer(db, tx)
  Proposal { job_id, booking, .. } = seen.value
  seen.check_unchanged(as_saved(db, writer, job_id, :drop_out))
  falling_through.release(edit db, edit tx, [job_id], :dropped_out, writer.id, :naming(named))
  free = span.minus(access.free_times(db, writer, writer.id), booking.span)
  free_times.save(edit db, writer, free, minute_of(tx.now))
}
