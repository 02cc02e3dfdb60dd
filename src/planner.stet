// Finds a job's earliest time and fairest crew. It works on plain values, and knows nothing of the
// store or the clock.
import ../share/job { are_different, Booking, Details }
import ../share/span { are_apart, covers, has_every_minute, has_minute, Minute, Span }

// `booked` has the times of the jobs that they're confirmed for, and `minutes_helped` counts those
// as well as the jobs that they've done.
pub data Helper { id: Text, free: List<Span>, booked: List<Span> = [], minutes_helped: Int = 0 }
  where are_apart(free)

pub fn Helper.can_work(self, span: Span) -> Bool {
  claim result == is_free_throughout(self, span)

  has_all_of(@free, span) and not @booked.any(other => other.overlaps(span))
}

// Planning spends nearly all of its time here, so this is a binary search.
fn has_all_of(spans: [Span], wanted: Span) -> Bool {
  claim if are_apart(spans) { result == covers(spans, wanted) }

  nearest = spans.partition_point(span => span.end < wanted.end)
  spans.get(nearest) is some(span) and span.start <= wanted.start
}

// Whether they could ever work for this long, with anyone.
pub fn Helper.has_room(self, minutes: Int, from: Minute) -> Bool {
  openings([self], [], from)
    .any(start => Span.of(start, start + minutes) is some(span) and @can_work(span))
}

// Returns the earliest time from `from` on that the job can be done, and who should do it. All of
// it has to lie in `allowed`.
pub fn suggest(job: Details, helpers: [Helper], allowed: [Span], from: Minute) -> Booking? {
  proved require have_own_ids(helpers) and are_apart(allowed)
  claim if result is some(found) {
    found.span.start >= from
      and has_every_minute(allowed, found.span)
      and is_workable(job, helpers, found)
      and is_fair(job, helpers, found.span, found.crew)
  }

  // No crew could have started earlier, and there's no suggestion only if none ever could.
  claim every other: Booking {
    if other.span.start >= from
        and has_every_minute(allowed, other.span)
        and is_workable(job, helpers, other) {
      result is some(found) and found.span.start <= other.span.start
    }
  }

  prove every other: Booking {
    if has_every_minute(allowed, other.span) and is_workable(job, helpers, other) {
      can_start(job, helpers, allowed, other.span.start)
    }
  } by {
    any_crew_is_noticed(job, helpers, other)
  }

  start = try earliest_start(job, helpers, allowed, from)
  span = Span { start, end: start + job.minutes }
  Booking { span, crew: pick_crew(job, helpers, span) }
}

pub spec fn have_own_ids(helpers: [Helper]) -> Bool {
  every i in 0..helpers.size {
    every j in 0..i { helpers[i].id != helpers[j].id }
  }
}

pub spec fn is_workable(job: Details, helpers: [Helper], booking: Booking) -> Bool {
  booking.is_as_needed(job) and is_free(helpers, booking.span, booking.crew)
}

// Nobody is asked for a minute that they didn't offer, or have given to another job.
spec fn is_free(helpers: [Helper], span: Span, crew: [Text]) -> Bool {
  every id in crew {
    any helper in helpers { helper.id == id and is_free_throughout(helper, span) }
  }
}

spec fn is_free_throughout(helper: Helper, span: Span) -> Bool {
  every minute in span.start..span.end {
    has_minute(helper.free, minute) and not has_minute(helper.booked, minute)
  }
}

// Nobody is picked over a free housemate who has helped less, unless the job requires them.
spec fn is_fair(job: Details, helpers: [Helper], span: Span, crew: [Text]) -> Bool {
  every picked in helpers {
    every other in helpers {
      if crew.has(picked.id) and not crew.has(other.id) and is_free_throughout(other, span) {
        job.required.has(picked.id) or picked.minutes_helped <= other.minutes_helped
      }
    }
  }
}

// ## Finding the time

// Whether they could take one of the places that the job doesn't require anyone for.
fn Helper.can_fill_in(self, job: Details, span: Span) -> Bool {
  not job.required.has(@id) and @can_work(span)
}

fn has_enough(job: Details, helpers: [Helper], span: Span) -> Bool {
  job.required.all(id => helpers.any(helper => helper.id == id and helper.can_work(span)))
    and job.required.size + helpers.count(helper => helper.can_fill_in(job, span)) >= job.crew_size
}

fn can_start(job: Details, helpers: [Helper], allowed: [Span], start: Minute) -> Bool {
  Span.of(start, start + job.minutes) is some(span)
    and has_all_of(allowed, span)
    and has_enough(job, helpers, span)
}

// `has_enough` only counts people. A crew's members are all different, and each is either required
// or counted as able to fill in, so that count is never too low.
proof fn any_crew_is_noticed(job: Details, helpers: [Helper], booking: Booking) {
  require is_workable(job, helpers, booking)
  claim has_enough(job, helpers, booking.span)

  spare = helpers.filter(helper => helper.can_fill_in(job, booking.span))
  spare_ids = spare.map(helper => helper.id)

  // The whole crew is in these two lists, so between them they're at least as long as it is.
  prove every id in booking.crew { job.required.has(id) or spare_ids.has(id) }
  pigeonhole(booking.crew, id => id, job.required + spare_ids)
}

fn earliest_start(job: Details, helpers: [Helper], allowed: [Span], from: Minute) -> Minute? {
  proved require are_apart(allowed)
  claim if result is some(found) { found >= from and can_start(job, helpers, allowed, found) }
  claim every other: Minute {
    if other >= from and can_start(job, helpers, allowed, other) {
      result is some(found) and found <= other
    }
  }

  starts = openings(helpers, allowed, from)
  prove every other: Minute {
    if other >= from and can_start(job, helpers, allowed, other) {
      any start in starts { start <= other and can_start(job, helpers, allowed, start) }
    }
  } by {
    slides_to_an_opening(job, helpers, allowed, from, starts, other)
  }

  starts.first_where(start => can_start(job, helpers, allowed, start))
}

// A job can only become possible as an allowed time or someone's free time begins, or another job
// ends.
spec fn is_opening(helpers: [Helper], allowed: [Span], minute: Int) -> Bool {
  allowed.any(span => span.start == minute) or any helper in helpers {
    helper.free.any(span => span.start == minute) or helper.booked.any(span => span.end == minute)
  }
}

// Returns the only starts that are worth trying, in order.
fn openings(helpers: [Helper], allowed: [Span], from: Minute) -> List<Minute> {
  claim result.has(from) and result.is_sorted() and every start in result { start >= from }
  claim every start: Minute {
    if start >= from and is_opening(helpers, allowed, start) { result.has(start) }
  }

  var starts: List<Minute> = [from]
  starts += allowed.map(span => span.start)
  for helper in helpers {
    starts += helper.free.map(span => span.start)
    starts += helper.booked.map(span => span.end)
  }

  starts.filter(start => start >= from).sorted()
}

// A job that can start at any other minute could also start a minute sooner.
proof fn slides_to_an_opening(
  job: Details,
  helpers: [Helper],
  allowed: [Span],
  from: Minute,
  starts: [Minute],
  late: Minute,
) {
  require are_apart(allowed) and starts.has(from)
  require every start: Minute {
    if start >= from and is_opening(helpers, allowed, start) { starts.has(start) }
  }

  claim if late >= from and can_start(job, helpers, allowed, late) {
    any start in starts { start <= late and can_start(job, helpers, allowed, start) }
  }

  if late > from
      and can_start(job, helpers, allowed, late)
      and not is_opening(helpers, allowed, late) {
    slides_to_an_opening(job, helpers, allowed, from, starts, late - 1)
  }
}

// ## Picking the crew

fn pick_crew(job: Details, helpers: [Helper], span: Span) -> List<Text> {
  require has_enough(job, helpers, span)
  claim result.size == job.crew_size and job.required.all(id => result.has(id))
  claim is_free(helpers, span, result)
  claim if have_own_ids(helpers) { are_different(result) }
  claim if have_own_ids(helpers) { is_fair(job, helpers, span, result) }

  picked = fairest(job, helpers, span)
  picked_ids = picked.map(helper => helper.id)

  // These carry what's known about the people who were picked over to their ids.
  prove every helper in picked { picked_ids.has(helper.id) }
  prove if have_own_ids(helpers) {
    every helper in helpers {
      if picked_ids.has(helper.id) { picked.has(helper) }
    }
  }

  job.required + picked_ids
}

// Fills the places that are left once the required people have theirs.
fn fairest(job: Details, helpers: [Helper], span: Span) -> List<Helper> {
  claim every picked in result { helpers.has(picked) and picked.can_fill_in(job, span) }
  claim if have_own_ids(helpers) { have_own_ids(result) }
  claim every picked in result {
    every other in helpers {
      if other.can_fill_in(job, span) and other.minutes_helped < picked.minutes_helped {
        result.has(other)
      }
    }
  }

  var candidates = helpers.filter(helper => helper.can_fill_in(job, span))
  candidates.sort_by(helper => helper.minutes_helped)
  candidates.truncate(job.crew_size - job.required.size)
  candidates
}
