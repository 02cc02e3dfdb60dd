// How much each housemate has helped, and the jobs that are done.
import fields
import server/backend { User }
import ../share/span { Minute, minute_of }
import ./access
import ./household { Housemate }
import ./state { State }

pub data Standing { person: Housemate, minutes_done: Int, minutes_booked: Int }

// These are in the order that people are picked, so whoever has helped least is first.
export query standings(user: User, db: State) -> List<Standing> {
  claim if succeeds { db.lives_here(user.id) }

  viewer = access.viewer(db, user)
  everyone = access.housemates(db, viewer).map(id => Standing {
    person: household.housemate(db, viewer, id),
    minutes_done: access.minutes_done(db, viewer, id),
    minutes_booked: access.commitments(db, viewer, id).sum(job => job.span.minutes()),
  })

  everyone.sorted_by(it => it.minutes_done + it.minutes_booked)
}

pub data Entry { key id: Text, title: Text, marked_at: Minute, crew: Text, minutes: Int }

pub Entry is fields.Fields

// `latest` has the newest first, and `total` also counts those that are too old to be in it.
pub data History { latest: List<Entry>, total: Int }

export query done(user: User, db: State) -> History {
  claim if succeeds { db.lives_here(user.id) }

  viewer = access.viewer(db, user)
  latest = access.latest_done(db, viewer, 200).map(((id, job)) => Entry {
    id,
    title: job.details.title,
    marked_at: minute_of(job.marked_at),
    crew: job.booking.crew.map(member => Text(access.person(db, viewer, member).name)).join(", "),
    minutes: job.details.minutes,
  })

  History { latest, total: db.done.size() }
}
