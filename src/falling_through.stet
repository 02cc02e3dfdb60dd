// Takes a job's crew off it, and with that the crew of each job that's due after it.
import calls
import server/backend { Tx }
import ../share/span { Minute, minute_of }
import ./access { Viewer }
import ./crew_mail
import ./crews { Proposal }
import ./order { JobName }
import ./rules { has_lost_crew }
import ./state { Job, Reason, Setback, State }

// ## The question beforehand

// The later jobs that would lose their crews along with these.
pub fn going_with(db: State, viewer: Viewer, fallen: [Text], now: Minute) -> List<JobName> {
  listings = access.jobs(db, viewer)
  later = order.falling_with(listings, fallen, now)
  listings
    .filter(((id, _)) => later.has(id))
    .map(((id, job)) => JobName { id, title: job.details.title })
}

// `naming` has the ids of the later jobs that the question named.
pub type Question = naming(List<Text>) | not_asked

// Whoever answers it gets no email, so they might turn up for a job that it left out.
fn Question.check_named_all(self, listings: [(Text, Job)], later: Set<Text>) {
  :naming(named) = self else return
  (_, unnamed) = listings.first_where(((id, _)) => later.has(id) and not named.has(id)) else return
  fail calls.invalid(
    "“{unnamed.details.title}” would now lose its crew too, so nothing has changed. Try again."
  )
}

// ## Releasing crews

// Puts these confirmed jobs back on the list, and with them each that's due after them.
pub fn release(
  edit db: State,
  edit tx: Tx,
  fallen: [Text],
  reason: Reason,
  person: Str,
  question: Question,
) {
  proved require every id in fallen { db.jobs.row(id)?.booking is not none }
  claim every id: Text { has_at_most_lost_crew(old db.jobs.row(id), db.jobs.row(id)) }
  claim if succeeds {
    every id in fallen { db.jobs.row(id)?.booking is none }
  }

  // Any other crew goes just if it's due, and comes directly after one that goes.
  claim if succeeds {
    every id: Text {
      if not fallen.has(id) and (old db).jobs.row(id) is some(job) {
        has_lost_crew(old db, db, id)
          == (job.is_due(minute_of(tx.now))
            and any earlier_id in job.details.after { has_lost_crew(old db, db, earlier_id) })
      }
    }
  }

  listings = db.jobs.all().to_list()
  later = order.falling_with(listings, fallen, minute_of(tx.now))
  question.check_named_all(listings, later)
  prove every id: Text {
    if later.has(id) {
      db.jobs.row(id) is some(job)
        and job.is_due(minute_of(tx.now))
        and job.details.after.any(it => later.has(it) or fallen.has(it))
    }
  }

  for at, (id, job) in listings {
    invariant every other: Text {
      has_lost_crew(old db, db, other)
        == ((fallen.has(other) or later.has(other)) and listings[..at].any(it => it.0 == other))
    }

    invariant every other: Text {
      has_at_most_lost_crew(old db.jobs.row(other), db.jobs.row(other))
    }

    if fallen.has(id) {
      release_one(edit db, edit tx, id, reason, person)
    } else if later.has(id) {
      cause_id = job.details.after.first_where(it => fallen.has(it) or later.has(it))
        else panic("each of these comes after another that goes")
      cause = db.jobs.get(cause_id) else panic("those are all on the list")
      release_one(edit db, edit tx, id, :waited_on(cause.details.title), person)
    }
  }

  prove every id: Text {
    has_lost_crew(old db, db, id) == (later.has(id) or fallen.has(id))
  }
}

spec fn has_at_most_lost_crew(was: Job?, now: Job?) -> Bool {
  now == was
    or (now?.booking is none and now?.details == was?.details and now?.listed_by == was?.listed_by)
}

fn release_one(edit db: State, edit tx: Tx, id: Str, reason: Reason, person: Str) {
  saved = db.jobs.get(id) else panic("the caller has found the job")
  booking = saved.booking else panic("the caller has found its crew")
  is_due = booking.is_due(minute_of(tx.now))
  setback = Setback { reason: if is_due { reason } else { :missed }, person, span: booking.span }
  db.jobs.put(id, Job { ..saved, booking: none, setback })
  if is_due {
    crew_mail.tell_crew(
      db,
      edit tx,
      Proposal { job_id: id, details: saved.details, booking },
      :called_off,
    )
  }
}

// ## Someone who moves out

// A job whose time has ended is left alone, so that the rest of its crew can still mark it done.
pub fn release_leaver(edit db: State, edit tx: Tx, leaver_id: Str, question: Question) {
  claim every id: Text { has_at_most_lost_crew(old db.jobs.row(id), db.jobs.row(id)) }

  // This goes over the entries, as `rules.confirmed_times_stay` does, or that isn't proved.
  claim if succeeds {
    every (_, job) in db.jobs.entries() { not is_still_due(job, leaver_id, minute_of(tx.now)) }
  }

  fallen = jobs_due_for(db, leaver_id, minute_of(tx.now))
  release(edit db, edit tx, fallen, :moved_out, leaver_id, question)
}

spec fn is_still_due(job: Job?, person_id: Str, now: Int) -> Bool {
  job?.span_for(person_id) is some(taken) and taken.end > now
}

// The ids of the jobs that someone is still due to work on.
pub fn jobs_due_for(db: State, person_id: Str, now: Minute) -> List<Text> {
  db.jobs.all().keys().filter(id => db.jobs.get(id)?.due_span_for(person_id, now) is not none)
}
