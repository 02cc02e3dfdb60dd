// Gathers the household's times for the planner, and asks it what the screens want to know.
import time { Date }
import zone { Zone }
import ../share/job { Booking, Details }
import ../share/span {
  are_apart, has_every_minute, has_minute, last_minute, Minute, minute_of, moment_of, Span,
}
import ./access { Viewer }
import ./household
import ./order
import ./planner { have_own_ids, Helper }
import ./schedule_spec
import ./state { Job, State }
import ./timetable

const any_time = Span { start: 0, end: last_minute }

// Nobody is free from `until` on.
pub type Outlook {
  helpers: List<Helper>,
  jobs: List<(Text, Job)>,
  home: Zone,
  today: Date,
  pub readonly from: Minute,
  until: Minute,
}
  claim have_own_ids(@helpers)
  claim every helper in @helpers {
    every span in helper.free { span.end <= @until }
  }

// Whether it has just those who live here, the jobs and the zone, each as the store has them.
pub spec fn Outlook.reflects(self, db: State) -> Bool {
  opaque
  has_everyone = every id: Text {
    if schedule_spec.is_housemate(db, id) { @helpers.any(helper => helper.id == id) }
  }

  has_zone = schedule_spec.home_zone(db) is some(home) and identical(home, @home)
  has_zone and @jobs == db.jobs.entries() and has_everyone and every helper in @helpers {
    schedule_spec.is_housemate(db, helper.id) and is_as_saved(helper, db)
  }
}

spec fn is_as_saved(helper: Helper, db: State) -> Bool {
  has_same_times = every minute: Int {
    has_minute(helper.free, minute) == schedule_spec.has_offered(db, helper.id, minute)
      and has_minute(helper.booked, minute) == schedule_spec.is_booked(db, helper.id, minute)
  }

  has_same_times and schedule_spec.has_helped(db, helper.id, helper.minutes_helped)
}

pub fn Outlook.new(db: State, viewer: Viewer, now: Moment) -> Outlook {
  claim result.reflects(db)
  claim result.from == schedule_spec.next_quarter_hour(now)

  ids = access.housemates(db, viewer)
  helpers = ids.map(id => helper_for(db, viewer, id))
  prove every id: Text { ids.has(id) == schedule_spec.is_housemate(db, id) }

  // Without the rounding, a suggestion for right away would move every minute, as it's being read.
  from = minute_of(now.round_down(15m) + 15m)
  until = end_of_free_times(helpers)
  (jobs, home) = (access.jobs(db, viewer), household.zone_of(db))
  Outlook { helpers, jobs, home, today: home.to_local(now).date, from, until }
}

fn end_of_free_times(helpers: [Helper]) -> Minute {
  claim every helper in helpers {
    every span in helper.free { span.end <= result }
  }

  var end: Minute = 0
  for helper in helpers {
    if helper.free.last() is some(last) { end = max(end, last.end) }
  }

  end
}

fn helper_for(db: State, viewer: Viewer, id: Str) -> Helper {
  claim result.id == id
  claim if schedule_spec.is_housemate(db, id) { is_as_saved(result, db) }

  booked = access.commitments(db, viewer, id).map(commitment => commitment.span)
  prove every minute: Int {
    has_minute(booked, minute) == schedule_spec.is_booked(db, id, minute)
  }

  prove booked.sum(span => span.minutes()) == schedule_spec.minutes_booked(db, id)
  minutes_helped = access.minutes_done(db, viewer, id) + booked.sum(span => span.minutes())
  Helper { id, free: access.free_times(db, viewer, id), booked, minutes_helped }
}

// `has_free_crew` says whether there would be a booking if the job had no limits.
pub data Search { booking: Booking?, has_free_crew: Bool }

// The search within the limits goes on from where the first stopped, so no time is tried twice.
pub fn Outlook.earliest(self, job: Details) -> Search {
  claim every db: State {
    if @reflects(db) { schedule_spec.is_best(db, job, @from, result.booking) }
  }

  soonest = planner.suggest(job, @helpers, [any_time], @from)
    else return Search { booking: none, has_free_crew: false }
  has_limits = job.has_dates_or_hours() or not job.after.is_empty()
  booking = if has_limits { @earliest_from(job, soonest.span.start) } else { soonest }
  Search { booking, has_free_crew: true }
}

fn Outlook.earliest_from(self, job: Details, from: Minute) -> Booking? {
  claim every db: State {
    if @reflects(db) and from >= @from { schedule_spec.is_best(db, job, from, result) }
  }

  allowed = @allowed(job)
  prove every db: State {
    every other: Booking {
      if @reflects(db) and other.span.start >= @from {
        schedule_spec.is_workable(db, job, other)
          == (has_every_minute(allowed, other.span) and planner.is_workable(job, @helpers, other))
      }
    }
  } by {
    agrees_on_who_is_free(self, db, job, other)
  }

  planner.suggest(job, @helpers, allowed, from)
}

proof fn agrees_on_who_is_free(outlook: Outlook, db: State, job: Details, booking: Booking) {
  require outlook.reflects(db)

  spec is_free = planner.is_workable(job, outlook.helpers, booking)
  claim if is_free { booking.span.end <= outlook.until }
  claim schedule_spec.is_workable(db, job, booking)
    == (is_free and schedule_spec.is_within_limits(db, job, booking.span))

  prove if is_free {
    any helper in outlook.helpers {
      helper.id == booking.crew[0] and has_minute(helper.free, booking.span.end - 1)
    }
  }
}

pub fn Outlook.earlier(self, job: Details) -> List<Job> { order.earlier(@jobs, job) }

// The times within the job's limits, for as long as anyone is free.
fn Outlook.allowed(self, job: Details) -> List<Span> {
  claim are_apart(result)
  claim every db: State {
    every wanted: Span {
      if @reflects(db) {
        is_in_view = @from <= wanted.start and wanted.end <= @until
        has_every_minute(result, wanted)
          == (is_in_view and schedule_spec.is_within_limits(db, job, wanted))
      }
    }
  }

  ready_at = order.ready_at(@jobs, job) else return []
  window = Span.of(max(@from, ready_at), @until) else return []
  timetable.allowed(job, @home, window)
}

// The earliest booking on each of the first few days that have one.
pub fn Outlook.choices(self, job: Details, count: Int) -> List<Booking> {
  claim every db: State {
    if @reflects(db) {
      result.all(booking => schedule_spec.is_suggestible(db, job, @from, booking))
    }
  }

  var found = List<Booking>(), from = @from
  while found.size < count {
    invariant from >= @from

    booking = @earliest_from(job, from) else break
    found.push(booking)
    next_day = @home.to_local(moment_of(booking.span.start)).date.plus_days(1) else break
    from = max(from, minute_of(@home.start_of_day(next_day)))
  }

  found
}

// The earliest booking that there would be, if this person offered whatever time it took.
pub fn Outlook.earliest_with(self, job: Details, person_id: Str) -> Booking? {
  claim every db: State {
    if @reflects(db) and result is some(found) {
      schedule_spec.is_within_limits(db, job, found.span)
    }
  }

  var helpers = copy @helpers
  for edit helper in helpers {
    if helper.id == person_id { helper.free = [any_time] }
  }

  planner.suggest(job, helpers, @allowed(job), @from)
}

// The two cases with a Text have the id of someone whom the job requires.
pub type Obstacle =
  | last_day_passed
  | waiting_for(titles: List<Text>)
  | outside_limits
  | moved_out(Text)
  | too_few_housemates(Int)
  | never_free(Text)
  | too_few_free(Int)
  | never_together

// Gives the first reason that applies to a job with no workable time.
pub fn Outlook.obstacle(self, job: Details, has_free_crew: Bool) -> Obstacle {
  if job.dates.last is some(last) and last < @today { return :last_day_passed }

  awaited = @earlier(job).filter(it => it.booking is none).map(it => Text(it.details.title))
  if not awaited.is_empty() { return :waiting_for(awaited) }
  if has_free_crew { return :outside_limits }

  everyone = @helpers.map(helper => helper.id)
  if job.required.first_where(id => not everyone.has(id)) is some(id) { return :moved_out(id) }
  if everyone.size < job.crew_size { return :too_few_housemates(everyone.size) }

  able = @helpers.filter(helper => helper.has_room(job.minutes, @from)).map(helper => helper.id)
  if job.required.first_where(id => not able.has(id)) is some(id) { return :never_free(id) }
  if able.size < job.crew_size { :too_few_free(able.size) } else { :never_together }
}
