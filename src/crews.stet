// Confirming a crew.
import calls { Seen }
import server/backend { Tx }
import ../share/job { Booking, Details }
import ../share/span { covers, minute_of, Span }
import ./access { Viewer }
import ./state { Job, State }

// What the organizer was looking at when they chose to confirm.
pub data Proposal { job_id: Text, details: Details, booking: Booking }

// A suggestion is never saved, and may be stale or forged by the time that it comes back. So all of
// it is tested again here, in the transaction that saves it.
export mutation confirm(edit db: State, edit tx: Tx, seen: Seen<Proposal>) {
  Proposal { job_id, booking, .. } = seen.value
  writer = access.writer(db, tx)
  saved = access.job(db, writer, job_id, :confirm)
  seen.check_unchanged(Proposal { job_id, details: saved.details, booking })
  if not booking.suits(saved.details) {
    fail calls.invalid("That isn't the crew or the length that this job needs.")
  }

  if booking.span.start < minute_of(tx.now) { fail calls.invalid("That time has already passed.") }
  check_still_offered(db, writer, booking)
  check_no_clash(db, writer, booking)
  db.jobs.put(job_id, Job { ..saved, booking })
}

fn check_still_offered(db: State, viewer: Viewer, booking: Booking) {
  for id in booking.crew {
    person = access.person(db, viewer, id)
    if person.has_moved_out { fail calls.invalid("{person.name} has moved out.") }
    if not covers(access.free_times(db, viewer, id), booking.span) {
      fail calls.invalid("{person.name} is no longer free then.")
    }
  }
}

fn check_no_clash(db: State, viewer: Viewer, booking: Booking) {
  claim if succeeds {
    every id: Text { db.jobs.row(id)?.booking?.clashes_with(booking) != true }
  }

  for (_, other) in access.jobs(db, viewer) {
    taken = other.booking else continue
    if not taken.span.overlaps(booking.span) { continue }
    if taken.crew.first_where(id => booking.crew.has(id)) is some(id) {
      name = access.person(db, viewer, id).name
      fail calls.invalid("{name} is now confirmed for “{other.details.title}” then.")
    }
  }
}
