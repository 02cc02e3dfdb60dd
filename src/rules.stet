// The rules that state.stet lists, in its order. Each compares the State before a change with the
// State after it.
import server/private_rows
import server/saved_state { Tx }
import ../share/span { covers, minute_of, Span }
import ./account { name_key }
import ./household
import ./order
import ./roles { is_organizer, Role }
import ./state { State }
import ./timetable

// ## The household and its people

// All that another housemate may change is their own name.
pub fn organizer_runs_household(before: State, after: State, tx: Tx) -> Bool {
  is_only_renaming = after.people.all_changes(before.people, (id, was, now) => {
    id == tx.user_id and was?.has_moved_out == false and now?.has_moved_out == false
  })

  is_organizer(tx.role) or (is_only_renaming and after.household == before.household)
}

pub fn people_are_kept(before: State, after: State) -> Bool {
  after.people.all_changes(before.people, (_, _, now) => now is not none)
}

// This isn't an invariant, since an earlier release could save two people under one name.
pub fn names_are_distinct(before: State, after: State) -> Bool {
  after.people.all_changes(before.people, (id, _, now) => {
    person = now else return true
    person.has_moved_out or after.people.all().keys().all(other_id => {
      other = after.people.get(other_id) else return true
      other_id == id or other.has_moved_out or name_key(other.name) != name_key(person.name)
    })
  })
}

// Jobs and their history keep only ids, so a new name would put someone else in each of them.
pub fn names_are_own(before: State, after: State, tx: Tx) -> Bool {
  after.people.all_changes(before.people, (id, was, now) => {
    was is none or now is none or id == tx.user_id or now?.name == was?.name
  })
}

// ## Who changes a job or a free time

// The other rules ask whose job or time it is, which would let in someone who has moved out.
pub fn only_housemates_act(before: State, after: State, tx: Tx) -> Bool {
  is_untouched = after.jobs.all_changes(before.jobs, (_, _, _) => false)
    and after.free_times.all_changes(before.free_times, (_, _, _) => false)

  is_untouched or before.lives_here(tx.user_id)
}

pub fn jobs_are_listed_in_own_name(before: State, after: State, tx: Tx) -> Bool {
  after.jobs.all_new_values(before.jobs, job => job.listed_by, id => id == tx.user_id)
}

// Otherwise anyone could put their own name on a job, and then edit or remove it.
pub fn lister_is_fixed(before: State, after: State) -> Bool {
  after.jobs.all_changes(before.jobs, (_, was, now) => {
    was is none or now is none or now?.listed_by == was?.listed_by
  })
}

// Nobody may while it has a crew, who agreed to it as it was.
pub fn lister_changes_job(before: State, after: State, tx: Tx) -> Bool {
  after.jobs.all_changes(before.jobs, (id, was, now) => {
    job = was else return true
    may_change = job.booking is none and (is_organizer(tx.role) or job.listed_by == tx.user_id)
    is_being_done = now is none and after.done.has(id) and not before.done.has(id)
    may_change or is_being_done or now?.details == job.details
  })
}

// The one exception is that they're all removed as their owner moves back in.
pub fn times_are_own(before: State, after: State, tx: Tx) -> Bool {
  after.free_times.all_changes(before.free_times, (id, _, now) => {
    id == tx.user_id or (now is none and is_moving_back(before, after, id))
  })
}

pub fn confirmed_times_stay(before: State, after: State, tx: Tx) -> Bool {
  after.free_times.all_changes(before.free_times, (id, _, _) => {
    after.jobs.all().to_list().all(((_, job)) => {
      span = job.span_for(id) else return true
      span.end <= minute_of(tx.now) or has_offered(after, id, span)
    })
  })
}

// ## Confirming a crew, and changing its time

pub fn organizer_confirms_ahead(before: State, after: State, tx: Tx) -> Bool {
  after.jobs.all_new_values(
    before.jobs,
    job => job.booking,
    confirmed => {
      booking = confirmed else return true
      is_organizer(tx.role) and booking.span.start >= minute_of(tx.now)
    },
  )
}

pub fn crews_are_free(before: State, after: State) -> Bool {
  after.jobs.all_new_values(
    before.jobs,
    job => job.booking,
    confirmed => {
      booking = confirmed else return true
      booking.crew.all(id => after.lives_here(id) and has_offered(after, id, booking.span))
    },
  )
}

// This only tests a new crew, since a change of zone leaves the others alone.
pub fn crews_keep_to_hours(before: State, after: State) -> Bool {
  after.jobs.all_changes(before.jobs, (_, was, now) => {
    job = now else return true
    booking = job.booking else return true
    was?.booking == booking
      or timetable.broken_during(job.details, household.zone_of(after), booking.span) is none
  })
}

pub fn crews_start_in_order(before: State, after: State) -> Bool {
  after.jobs.all_changes(before.jobs, (_, was, now) => {
    job = now else return true
    booking = job.booking else return true
    was?.booking == booking or job.details.after.all(id => {
      earlier = after.jobs.get(id) else return true
      earlier.booking is some(first) and first.span.end <= booking.span.start
    })
  })
}

// A crew that's due can't be left after a job that's new, or whose crew is gone or changed. If that
// only has another time, it has to end by their start.
pub fn no_crew_due_after_lost_or_late_job(before: State, after: State, tx: Tx) -> Bool {
  after.jobs.all_changes(before.jobs, (id, was, now) => {
    job = now else return true
    if was is some(saved) and (saved.booking is none or saved.booking == job.booking) {
      return true
    }

    after.jobs.all().keys().all(other_id => {
      other = after.jobs.get(other_id) else return true
      if not (other.is_due(minute_of(tx.now)) and other.details.after.has(id)) { return true }
      (some(first), some(second)) = (job.booking, other.booking) else return false
      was?.booking?.crew == first.crew and first.span.end <= second.span.start
    })
  })
}

// What `crews_start_in_order` and `no_crew_due_after_lost_or_late_job` add up to: a crew that's due
// never gets ahead of a job before it.
pub spec fn due_crews_stay_in_order(before: State, after: State, now: Moment) -> Bool {
  every id: Text {
    every earlier_id: Text {
      if is_in_order_if_due(before, id, earlier_id, now) {
        is_in_order_if_due(after, id, earlier_id, now)
      }
    }
  }
}

spec fn is_in_order_if_due(db: State, id: Text, earlier_id: Text, now: Moment) -> Bool {
  job = db.jobs.row(id) else return true
  booking = job.booking else return true
  earlier = db.jobs.row(earlier_id) else return true
  if minute_of(now) < booking.span.end and job.details.after.has(earlier_id) {
    earlier.booking is some(first) and first.span.end <= booking.span.start
  }
}

// A job that has a crew both before and after can only have been given another time.
pub fn organizer_changes_time(before: State, after: State, tx: Tx) -> Bool {
  after.jobs.all_changes(before.jobs, (_, was, now) => {
    (some(left), some(taken)) = (was?.booking, now?.booking) else return true
    if taken == left { return true }
    is_organizer(tx.role)
      and minute_of(tx.now) < left.span.end
      and taken.crew == left.crew
      and taken.span.minutes() == left.span.minutes()
  })
}

// ## Moving out and back in

// A job whose time has ended may keep them, so that the rest of its crew can still mark it done.
pub fn leavers_are_released(before: State, after: State, tx: Tx) -> Bool {
  after.people.all_changes(before.people, (id, _, _) => {
    after.lives_here(id) or after.jobs.all().keys().all(job_id => {
      span = after.jobs.get(job_id)?.span_for(id) else return true
      span.end <= minute_of(tx.now)
    })
  })
}

pub fn returners_have_no_times(before: State, after: State) -> Bool {
  after.people.all_changes(before.people, (id, _, _) => {
    not is_moving_back(before, after, id) or not after.free_times.has(id)
  })
}

pub fn returners_are_housemates(before: State, after: State, tx: Tx) -> Bool {
  after.people.all_changes(before.people, (id, _, _) => {
    given = tx.members.new_roles().last_where(it => it.id == id)?.role
    not is_moving_back(before, after, id) or given == Role.housemate.rank()
  })
}

// ## Calling off a crew, and marking a job done

// The one exception is a crew that's still due, and goes with that of a job that it comes after.
pub fn organizer_or_crew_calls_off(before: State, after: State, tx: Tx) -> Bool {
  after.jobs.all_changes(before.jobs, (id, was, now) => {
    job = was else return true
    booking = job.booking else return true
    if now?.booking == booking or is_organizer(tx.role) or booking.crew.has(tx.user_id) {
      return true
    }

    job.is_due(minute_of(tx.now))
      and falls_through(before, after, id)
      and any_falls_through(before, after, job.details.after)
  })
}

// The job has to leave the list as it's marked, and the credit has to go to its confirmed crew.
pub fn crew_marks_done(before: State, after: State, tx: Tx) -> Bool {
  after.done.all_changes(before.done, (id, _, now) => {
    booking = now?.booking else return true
    booking.crew.has(tx.user_id)
      and before.jobs.get(id)?.booking == booking
      and not after.jobs.has(id)
  })
}

// The totals of help are added up from these records.
pub fn done_is_truthful(before: State, after: State, tx: Tx) -> Bool {
  after.done.all_changes(before.done, (id, _, now) => {
    done = now else return true
    before.jobs.get(id)?.details == done.details
      and done.marked_by == tx.user_id
      and done.marked_at == tx.now
  })
}

pub fn done_is_final(before: State, after: State) -> Bool {
  after.done.all_old_rows(before.done, _ => false)
}

// ## What's true of all the rows

pub fn crews_never_clash(before: State, after: State) -> Bool {
  after.jobs.all_changes(before.jobs, (id, _, now) => {
    booking = now?.booking else return true
    after.jobs.all().keys().all(other_id => {
      other_id == id or after.jobs.get(other_id)?.booking?.clashes_with(booking) != true
    })
  })
}

// `crew_marks_done` takes it off the list, so this only has to keep it from being added again.
pub fn done_is_off_the_list(before: State, after: State) -> Bool {
  after.jobs.all_changes(before.jobs, (id, was, _) => was is not none or not after.done.has(id))
}

// A new circle would have to go through a job whose order has just been set.
pub fn order_has_no_circle(before: State, after: State) -> Bool {
  after.jobs.all_changes(before.jobs, (id, was, now) => {
    job = now else return true
    was?.details.after == job.details.after
      or not order.comes_after_itself(after.jobs.all().to_list(), id)
  })
}

// ## Helpers

fn is_moving_back(before: State, after: State, id: Str) -> Bool {
  before.people.get(id)?.has_moved_out == true and after.lives_here(id)
}

fn has_offered(db: State, person_id: Str, span: Span) -> Bool {
  stored = db.free_times.get(person_id) else return false
  stored.read(private_rows.read_as(person_id)) is some(times) and covers(times.spans, span)
}

// It stays on the list, and loses its crew.
pub spec fn has_lost_crew(before: State, after: State, id: Str) -> Bool {
  before.jobs.row(id)?.booking is not none
    and after.jobs.row(id) is some(job)
    and job.booking is none
}

fn any_falls_through(before: State, after: State, ids: [Text]) -> Bool {
  claim result == any id in ids { has_lost_crew(before, after, id) }

  ids.any(id => falls_through(before, after, id))
}

fn falls_through(before: State, after: State, id: Str) -> Bool {
  claim result == has_lost_crew(before, after, id)

  before.jobs.get(id)?.booking is not none
    and after.jobs.get(id) is some(job)
    and job.booking is none
}
