// Listing jobs.
import server/backend { Tx, User }
import ../share/job { Details }
import ./access
import ./state { Job, State }

export query list(user: User, db: State) -> List<Details> {
  access.jobs(db, access.viewer(db, user)).map(((_, job)) => job.details)
}

// Returns the new job's id.
export mutation add(edit db: State, edit tx: Tx, details: Details) -> Text {
  id = tx.new_id()
  db.jobs.insert(id, Job { details, listed_by: access.writer(db, tx).id })
  id
}
