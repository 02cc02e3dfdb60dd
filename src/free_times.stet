// The times that each housemate is free to help.
import calls
import server/backend { Now, Tx, User }
import server/private_rows { Private }
import ../share/span { are_apart, has_minute, max_minutes_ahead, Minute, minute_of, Span }
import ./access { Commitment, Viewer }
import ./household { Housemate }
import ./schedule_spec { has_offered }
import ./state { FreeTimes, State }

// This bounds the work of planning, which is done afresh for every screen.
pub const max_spans = 200

pub data Schedule { person: Housemate, free: List<Span>, booked: List<Commitment> }

export query everyone(user: User, db: State, now: Now) -> List<Schedule> {
  claim if succeeds { db.lives_here(user.id) }

  viewer = access.viewer(db, user)
  access.housemates(db, viewer).map(id => Schedule {
    person: household.housemate(db, viewer, id),
    free: access.free_times(db, viewer, id).filter(free => free.end > minute_of(now)),
    booked: access.commitments(db, viewer, id),
  })
}

// This and `withdraw` take a change and not the whole list, so a screen that's out of date can't
// undo what was entered on another.
export mutation offer(edit db: State, edit tx: Tx, spans: List<Span>) {
  // From now on, they're free at these times as well, and at no others.
  claim if succeeds {
    every minute: Int {
      if minute >= minute_of(tx.now) {
        has_offered(db, tx.user_id, minute)
          == (has_offered(old db, tx.user_id, minute) or has_minute(spans, minute))
      }
    }
  }

  (writer, now) = (access.writer(db, tx), minute_of(tx.now))
  check_count(spans)
  var free = access.free_times(db, writer, writer.id)
  for at, offered in spans {
    invariant every minute: Int {
      has_minute(free, minute)
        == (has_offered(db, writer.id, minute) or has_minute(spans[..at], minute))
    }

    if offered.end <= now { fail calls.invalid("That time has already passed.") }
    if offered.end > now + max_minutes_ahead {
      fail calls.invalid("Choose a time within the next year.")
    }

    free = span.plus(free, offered)
  }

  save_within_limit(edit db, writer, free, now)
}

export mutation withdraw(edit db: State, edit tx: Tx, spans: List<Span>) {
  claim if succeeds {
    every minute: Int {
      if minute >= minute_of(tx.now) {
        has_offered(db, tx.user_id, minute)
          == (has_offered(old db, tx.user_id, minute) and not has_minute(spans, minute))
      }
    }
  }

  writer = access.writer(db, tx)
  check_count(spans)
  var free = access.free_times(db, writer, writer.id)
  for at, withdrawn in spans {
    invariant every minute: Int {
      has_minute(free, minute)
        == (has_offered(db, writer.id, minute) and not has_minute(spans[..at], minute))
    }

    free = span.minus(free, withdrawn)
  }

  save_within_limit(edit db, writer, free, minute_of(tx.now))
}

// Dropping out of a job can cut a span in two, and is never refused for that. So someone may be
// over the limit already, and then they only can't go further.
fn save_within_limit(edit db: State, writer: Viewer, free: [Span], now: Minute) {
  proved require are_apart(free)
  claim if succeeds {
    every minute: Int {
      if minute >= now {
        has_offered(db, writer.id, minute) == has_minute(free, minute)
      }
    }
  }

  ahead = free.filter(it => it.end > now)
  if ahead.size > access.free_times(db, writer, writer.id).size { check_count(ahead) }
  save(edit db, writer, ahead, now)
}

// Replaces the writer's free times.
pub fn save(edit db: State, writer: Viewer, spans: [Span], now: Minute) {
  proved require are_apart(spans)
  claim if succeeds {
    every minute: Int {
      has_offered(db, writer.id, minute) == has_minute(spans, minute)
    }
  }

  // It leaves them no job that's due outside their free times.
  claim if succeeds {
    every (_, job) in db.jobs.entries() {
      if job.span_for(writer.id) is some(taken) and taken.end > now { span.covers(spans, taken) }
    }
  }

  for (_, job) in access.jobs(db, writer) {
    if job.due_span_for(writer.id, now) is some(taken) and not span.covers(spans, taken) {
      fail calls.invalid(
        "You're confirmed for “{job.details.title}” then. Drop out of that job first."
      )
    }
  }

  db.free_times.put(writer.id, Private(writer.id, FreeTimes(spans)))
}

fn check_count(spans: [Span]) {
  if spans.size > max_spans {
    fail calls.invalid("You can have up to {max_spans} separate free times. Remove some first.")
  }
}
