// Follows the chains of jobs that come after one another.
import ../share/job { Details }
import ../share/span { Minute }
import ./state { Job }

pub data JobName { key id: Text, title: Text }

// Those of `jobs` that this one comes directly after.
pub fn earlier(jobs: [(Text, Job)], job: Details) -> List<Job> {
  jobs.filter(((id, _)) => job.after.has(id)).map(((_, other)) => other)
}

// When the last of those ends. It's none while any of them has no crew.
pub fn ready_at(jobs: [(Text, Job)], job: Details) -> Minute? {
  claim every start: Minute {
    (result is some(ready) and ready <= start) == every (id, other) in jobs {
      if job.after.has(id) { other.booking is some(booking) and booking.span.end <= start }
    }
  }

  var latest: Minute = 0
  for (id, other) in jobs {
    if job.after.has(id) { latest = max(latest, try other.booking?.span.end) }
  }

  latest
}

// The ids of those of `jobs` that come after any of `firsts`, directly or through others of `jobs`.
pub fn later(jobs: [(Text, Job)], firsts: [Text]) -> Set<Text> {
  claim every (id, job) in jobs {
    if job.details.after.any(it => result.has(it) or firsts.has(it)) { result.has(id) }
  }

  claim are_all_later(jobs, firsts, result)

  var found = Set<Text>()
  loop {
    invariant are_all_later(jobs, firsts, found)

    (next, _) = jobs.first_where(((id, job)) => {
      not found.has(id) and job.details.after.any(it => found.has(it) or firsts.has(it))
    }) else return found

    found.add(next)
  }
}

spec fn are_all_later(jobs: [(Text, Job)], firsts: [Text], found: Set<Text>) -> Bool {
  every wanted: Text {
    if found.has(wanted) {
      any (id, job) in jobs {
        id == wanted and job.details.after.any(it => found.has(it) or firsts.has(it))
      }
    }
  }
}

pub fn comes_after_itself(jobs: [(Text, Job)], id: Text) -> Bool {
  // It misses no circle, however long.
  claim every ids: List<Text> {
    if ids.size > 1 and ids[0] == id and ids[ids.size - 1] == id and is_chain(jobs, ids) { result }
  }

  found = later(jobs, [id])
  prove every ids: List<Text> {
    if ids.size > 1 and ids[0] == id and is_chain(jobs, ids) { found.has(ids[ids.size - 1]) }
  } by {
    chain_is_followed(jobs, found, ids, ids.size - 1)
  }

  found.has(id)
}

// Each of these comes directly after the one before it.
spec fn is_chain(jobs: [(Text, Job)], ids: [Text]) -> Bool {
  every at in 1..ids.size {
    any (id, job) in jobs { id == ids[at] and job.details.after.has(ids[at - 1]) }
  }
}

proof fn chain_is_followed(jobs: [(Text, Job)], found: Set<Text>, ids: [Text], at: Int) {
  require is_chain(jobs, ids) and 0 < at < ids.size
  require every (id, job) in jobs {
    if job.details.after.any(it => found.has(it) or it == ids[0]) { found.has(id) }
  }

  claim found.has(ids[at])

  if at > 1 { chain_is_followed(jobs, found, ids, at - 1) }
}

// The jobs that lose their crews if these do. The chain stops at a job whose time has ended.
pub fn falling_with(jobs: [(Text, Job)], fallen: [Text], now: Minute) -> Set<Text> {
  claim every (id, job) in jobs {
    if job.is_due(now) and job.details.after.any(it => result.has(it) or fallen.has(it)) {
      result.has(id)
    }
  }

  claim every wanted: Text {
    if result.has(wanted) {
      any (id, job) in jobs {
        id == wanted
          and job.is_due(now)
          and job.details.after.any(it => result.has(it) or fallen.has(it))
      }
    }
  }

  later(jobs.filter(((_, job)) => job.is_due(now)), fallen)
}
