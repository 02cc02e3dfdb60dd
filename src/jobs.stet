// Listing jobs.
import server/backend { Tx, User }
import ../share/job { Details }
import ./state { Job, State }

export query list(_user: User, db: State) -> List<Details> {
  db.jobs.all().map(row => row.value().details)
}

// Returns the new job's id.
export mutation add(edit db: State, edit tx: Tx, details: Details) -> Text {
  id = tx.new_id()
  db.jobs.insert(id, Job { details, listed_by: tx.user_id })
  id
}
