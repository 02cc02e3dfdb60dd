// Listing jobs, and editing and removing them.
import calls { Edit, Seen }
import server/backend { Tx, User }
import ../share/job { Details, max_earlier_jobs }
import ./access { Viewer }
import ./order { JobName }
import ./state { Job, State }

// This bounds the work of planning. Jobs that are done don't count.
pub const max_jobs = 100

// A job as someone saw it when they chose to remove it.
pub data Listing { key id: Text, details: Details }

export query to_edit(user: User, db: State, id: Text) -> Details {
  claim if succeeds { db.lives_here(user.id) }

  access.job(db, access.viewer(db, user), id, :change).details
}

// The jobs that another could come after.
export query names(user: User, db: State) -> List<JobName> {
  claim if succeeds { db.lives_here(user.id) }

  listings = access.jobs(db, access.viewer(db, user))
  listings.map(((id, job)) => JobName { id, title: job.details.title })
}

// Returns the new job's id.
export mutation add(edit db: State, edit tx: Tx, details: Details) -> Text {
  writer = access.writer(db, tx)
  if db.jobs.size() >= max_jobs {
    fail calls.invalid("The list is full, at {max_jobs} jobs. Finish or remove one first.")
  }

  check_all_live_here(db, writer, details.required)
  id = tx.new_id()
  if db.done.has(id) or is_awaited(db, writer, id) {
    panic("the store never gives out an id twice")
  }

  db.jobs.insert(id, Job { details: with_listed_order(db, details), listed_by: writer.id })
  check_no_circle(db, writer, id)
  id
}

export mutation update(edit db: State, edit tx: Tx, id: Text, change: Edit<Details>) -> Details {
  writer = access.writer(db, tx)
  saved = access.job(db, writer, id, :change)
  details = with_listed_order(db, change.over(saved.details))
  check_all_live_here(db, writer, details.required)
  db.jobs.put(id, Job { ..saved, details })
  check_no_circle(db, writer, id)
  details
}

export mutation remove(edit db: State, edit tx: Tx, seen: Seen<Listing>) {
  id = seen.value.id
  saved = access.job(db, access.writer(db, tx), id, :change)
  seen.check_unchanged(Listing { id, details: saved.details })
  db.jobs.remove(id)
}

fn check_all_live_here(db: State, viewer: Viewer, ids: [Text]) {
  for id in ids {
    person = access.person(db, viewer, id)
    if person.has_moved_out { fail calls.invalid("{person.name} has moved out.") }
  }
}

fn is_awaited(db: State, viewer: Viewer, id: Text) -> Bool {
  claim every other_id: Text {
    if db.jobs.row(other_id) is some(other) and other.details.after.has(id) { result }
  }

  access.jobs(db, viewer).any(((_, job)) => job.details.after.has(id))
}

// A form may still have the id of a job that has left the list. That isn't kept, or counted.
fn with_listed_order(db: State, details: Details) -> Details {
  after = details.after.filter(id => db.jobs.has(id))
  if after.size > max_earlier_jobs {
    fail calls.invalid("A job can come after up to {max_earlier_jobs} others.")
  }

  Details { ..details, after }
}

// This comes after the job is put in its table. Nothing is saved if it fails.
fn check_no_circle(db: State, viewer: Viewer, id: Text) {
  if order.comes_after_itself(access.jobs(db, viewer), id) {
    fail calls.invalid("A job can't come after itself, or after a job that has to follow it.")
  }
}
