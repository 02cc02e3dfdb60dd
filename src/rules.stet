// The rules that state.stet lists. Each compares the State before a change with the State after it.
import server/saved_state { Tx }
import ./roles { is_organizer }
import ./state { State }

// All that anyone else may change is their own name.
pub fn organizer_runs_household(before: State, after: State, tx: Tx) -> Bool {
  is_only_renaming = after.people.all_changes(before.people, (id, was, now) => {
    id == tx.user_id and was?.has_moved_out == now?.has_moved_out
  })

  is_organizer(tx.role) or (is_only_renaming and after.household == before.household)
}

pub fn jobs_are_signed(before: State, after: State, tx: Tx) -> Bool {
  after.jobs.all_new_values(before.jobs, job => job.listed_by, id => id == tx.user_id)
}

pub fn lister_changes_job(before: State, after: State, tx: Tx) -> Bool {
  after.jobs.all_changes(before.jobs, (_, was, now) => {
    job = was else return true
    now?.details == job.details or is_organizer(tx.role) or job.listed_by == tx.user_id
  })
}

pub fn times_are_own(before: State, after: State, tx: Tx) -> Bool {
  after.free_times.all_changes(before.free_times, (id, _, _) => id == tx.user_id)
}
