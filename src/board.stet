// The jobs that aren't done, as the screens show them.
import server/backend { Now, User }
import ../share/job { Booking, Details }
import ./access { Action, Viewer }
import ./outlook { Obstacle, Outlook }
import ./schedule_spec { is_best, is_suggestible, is_within_limits, next_quarter_hour }
import ./state { Job, Setback, State }

// `my_chance` is a booking that would work if the viewer offered its time.
pub data Waiting { obstacle: Obstacle, my_chance: Booking? }

pub type Stage = confirmed(Booking) | suggested(Booking) | waiting(Waiting)

// `earlier` has the titles of the listed jobs that it comes directly after, and `allowed` what the
// viewer may do to it.
pub data Card {
  key id: Text,
  details: Details,
  earlier: List<Text>,
  listed_by: Text,
  stage: Stage,
  setback: Setback?,
  allowed: List<Action>,
}

spec fn Card.is_right(self, db: State, now: Moment) -> Bool {
  job = db.jobs.row(@id) else return false
  @details == job.details and @stage.is_right(db, job, next_quarter_hour(now))
}

// A job is shown with its confirmed crew, or else with the best that the saved rows allow.
spec fn Stage.is_right(self, db: State, job: Job, from: Int) -> Bool {
  match self {
    :confirmed(booking) => job.booking == booking
    :suggested(booking) => job.booking is none and is_best(db, job.details, from, booking)
    :waiting(waiting) => job.booking is none
      and is_best(db, job.details, from, none)
      and if waiting.my_chance is some(chance) { is_within_limits(db, job.details, chance.span) }
  }
}

// The soonest jobs come first, and then those that are waiting, oldest first.
export query cards(user: User, db: State, now: Now) -> List<Card> {
  claim succeeds == schedule_spec.is_housemate(db, user.id)
  claim if succeeds {
    every shown in result { shown.is_right(db, now) }
  }

  // Each job is shown just once.
  claim if succeeds { result.size == db.jobs.entries().size }
  claim if succeeds {
    every (id, _) in db.jobs.entries() { result.any(shown => shown.id == id) }
  }

  viewer = access.viewer(db, user)
  outlook = Outlook(db, viewer, now)
  unsorted = access.jobs(db, viewer).map(((id, job)) => card(viewer, outlook, id, job))
  unsorted.sorted_by(it => match it.stage {
    :confirmed(booking) | :suggested(booking) => Int(booking.span.start)
    :waiting(_) => Int.max_value()
  })
}

fn card(viewer: Viewer, outlook: Outlook, id: Str, job: Job) -> Card {
  claim result.id == id and result.details == job.details
  claim every db: State {
    if outlook.reflects(db) { result.stage.is_right(db, job, outlook.from) }
  }

  Card {
    id,
    details: job.details,
    earlier: outlook.earlier(job.details).map(other => Text(other.details.title)),
    listed_by: job.listed_by,
    stage: stage_of(viewer, outlook, job),
    setback: job.setback,
    allowed: Action.all.filter(action => access.refusal(viewer, job, action) is none),
  }
}

fn stage_of(viewer: Viewer, outlook: Outlook, job: Job) -> Stage {
  claim every db: State {
    if outlook.reflects(db) { result.is_right(db, job, outlook.from) }
  }

  if job.booking is some(booking) { return :confirmed(booking) }
  search = outlook.earliest(job.details)
  if search.booking is some(booking) { return :suggested(booking) }

  my_chance = outlook.earliest_with(job.details, viewer.id)
  :waiting(Waiting { obstacle: outlook.obstacle(job.details, search.has_free_crew), my_chance })
}

// `choices` begins with the suggestion, and is empty if the job has none.
pub data Closeup { card: Card, choices: List<Booking> }

export query closeup(user: User, db: State, now: Now, id: Text) -> Closeup {
  claim if succeeds { db.lives_here(user.id) }
  claim if succeeds { result.card.id == id and result.card.is_right(db, now) }
  claim if succeeds {
    result.choices.all(it => is_suggestible(db, result.card.details, next_quarter_hour(now), it))
  }

  viewer = access.viewer(db, user)
  (job, outlook) = (access.job(db, viewer, id, :see), Outlook(db, viewer, now))
  choices = if job.booking is none { outlook.choices(job.details, 4) } else { [] }
  Closeup { card: card(viewer, outlook, id, job), choices }
}
