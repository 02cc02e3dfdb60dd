// Gathers the household's times for the planner, and asks it what the screens want to know.
import zone { Zone }
import ../share/job { Booking, Details }
import ../share/span { last_minute, Minute, minute_of, moment_of, Span }
import ./access { Viewer }
import ./planner { have_own_ids, Helper }
import ./state { State }

pub type Outlook { helpers: List<Helper>, from: Minute }
  claim have_own_ids(@helpers)

pub fn Outlook.new(db: State, viewer: Viewer, now: Moment) -> Outlook {
  helpers = access.housemates(db, viewer).map(id => {
    booked = access.commitments(db, viewer, id).map(commitment => commitment.span)
    minutes_helped = access.minutes_done(db, viewer, id) + booked.sum(span => span.minutes())
    Helper { id, free: access.free_times(db, viewer, id), booked, minutes_helped }
  })

  // Without the rounding, a suggestion for right away would move every minute, as it's being read.
  Outlook { helpers, from: minute_of(now.round_down(15m) + 15m) }
}

pub fn Outlook.earliest(self, job: Details) -> Booking? { planner.suggest(job, @helpers, @from) }

// The earliest booking on each of the first few days that have one.
pub fn Outlook.choices(self, job: Details, home: Zone, count: Int) -> List<Booking> {
  var found = List<Booking>(), from = @from
  while found.size < count {
    booking = planner.suggest(job, @helpers, from) else break
    found.push(booking)
    next_day = home.to_local(moment_of(booking.span.start)).date.plus_days(1) else break
    from = minute_of(home.start_of_day(next_day))
  }

  found
}

// The earliest booking that there would be, if this person offered whatever time it took.
pub fn Outlook.earliest_with(self, job: Details, person_id: Str) -> Booking? {
  var helpers = copy @helpers
  for edit helper in helpers {
    if helper.id == person_id { helper.free = [Span { start: 0, end: last_minute }] }
  }

  planner.suggest(job, helpers, @from)
}

// The two cases with a Text have the id of someone whom the job requires.
pub type Obstacle =
  | moved_out(Text)
  | too_few_housemates(Int)
  | never_free(Text)
  | too_few_free(Int)
  | never_together

// Says why a job has no workable time.
pub fn Outlook.obstacle(self, job: Details) -> Obstacle {
  everyone = @helpers.map(helper => helper.id)
  if job.required.first_where(id => not everyone.has(id)) is some(id) { return :moved_out(id) }
  if everyone.size < job.crew_size { return :too_few_housemates(everyone.size) }

  able = @helpers.filter(helper => helper.has_room(job.minutes, @from)).map(helper => helper.id)
  if job.required.first_where(id => not able.has(id)) is some(id) { return :never_free(id) }
  if able.size < job.crew_size { :too_few_free(able.size) } else { :never_together }
}
