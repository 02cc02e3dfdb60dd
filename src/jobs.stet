// Listing jobs, and editing and removing them.
import calls { Edit, Seen }
import server/backend { Tx, User }
import ../share/job { Details }
import ./access { Viewer }
import ./state { Job, State }

// This bounds the work of planning. Jobs that are done don't count.
pub const max_jobs = 100

// A job as someone saw it when they chose to remove it.
pub data Listing { key id: Text, details: Details }

export query to_edit(user: User, db: State, id: Text) -> Details {
  claim if succeeds { db.lives_here(user.id) }

  access.job(db, access.viewer(db, user), id, :change).details
}

// Returns the new job's id.
export mutation add(edit db: State, edit tx: Tx, details: Details) -> Text {
  writer = access.writer(db, tx)
  if db.jobs.size() >= max_jobs {
    fail calls.invalid("The list is full, at {max_jobs} jobs. Finish or remove one first.")
  }

  check_all_live_here(db, writer, details.required)
  id = tx.new_id()
  if db.done.has(id) { panic("the store never gives out an id twice") }
  db.jobs.insert(id, Job { details, listed_by: writer.id })
  id
}

export mutation update(edit db: State, edit tx: Tx, id: Text, change: Edit<Details>) -> Details {
  writer = access.writer(db, tx)
  saved = access.job(db, writer, id, :change)
  details = change.over(saved.details)
  check_all_live_here(db, writer, details.required)
  db.jobs.put(id, Job { ..saved, details })
  details
}

export mutation remove(edit db: State, edit tx: Tx, seen: Seen<Listing>) {
  id = seen.value.id
  saved = access.job(db, access.writer(db, tx), id, :change)
  seen.check_unchanged(Listing { id, details: saved.details })
  db.jobs.remove(id)
}

fn check_all_live_here(db: State, viewer: Viewer, ids: [Text]) {
  for id in ids {
    person = access.person(db, viewer, id)
    if person.has_moved_out { fail calls.invalid("{person.name} has moved out.") }
  }
}
