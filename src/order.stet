// Follows the chains of jobs that come after one another.
import ../share/job { Details }
import ./state { Job }

pub data JobName { key id: Text, title: Text }

// Those of `jobs` that this one comes directly after.
pub fn earlier(jobs: [(Text, Job)], job: Details) -> List<Job> {
  jobs.filter(((id, _)) => job.after.has(id)).map(((_, other)) => other)
}

// The ids of those of `jobs` that come after any of `firsts`, directly or through others of `jobs`.
pub fn later(jobs: [(Text, Job)], firsts: [Text]) -> Set<Text> {
  var found = Set<Text>()
  loop {
    (next, _) = jobs.first_where(((id, job)) => {
      not found.has(id) and job.details.after.any(it => found.has(it) or firsts.has(it))
    }) else return found

    found.add(next)
  }
}

pub fn comes_after_itself(jobs: [(Text, Job)], id: Text) -> Bool { later(jobs, [id]).has(id) }

// The jobs that lose their crews if these do. The chain stops at a job whose time has ended.
pub fn falling_with(jobs: [(Text, Job)], fallen: [Text], now: Int) -> Set<Text> {
  later(jobs.filter(((_, job)) => job.is_due(now)), fallen)
}
