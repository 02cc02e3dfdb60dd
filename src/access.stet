// Who may see and do what. Queries and mutations get their rows from these functions, and don't
// test the caller themselves.
import calls
import server/backend { Staff, Tx, User }
import server/private_rows
import ../share/span { Span }
import ./roles
import ./schedule_spec
import ./state { DoneJob, Job, Person, State }

// A caller who lives here. Only this module can make one, so an export can't skip the test.
pub check Viewer { pub readonly id: Text, pub readonly is_organizer: Bool }

pub fn viewer(db: State, user: User) -> Viewer { admit(db, user.id, user.role) }
pub fn organizer(db: State, staff: Staff) -> Viewer { admit(db, staff.id, staff.role) }

// A mutation takes its caller from the transaction, which is where the rules look.
pub fn writer(db: State, tx: Tx) -> Viewer { admit(db, tx.user_id, tx.role) }

fn admit(db: State, id: Str, rank: Int) -> Viewer {
  claim succeeds == db.lives_here(id)

  if not db.lives_here(id) { fail calls.forbidden("You're no longer in this household.") }
  Viewer { id, is_organizer: roles.is_organizer(rank) }
}

// ## What every housemate may see

// The ids of those who live here, in the order that they joined.
pub fn housemates(db: State, _viewer: Viewer) -> List<Text> {
  db.people.all().keys().filter(id => db.lives_here(id))
}

// Everyone who has ever lived here, by id.
pub fn people(db: State, _viewer: Viewer) -> List<(Text, Person)> { db.people.all().to_list() }

pub fn person(db: State, _viewer: Viewer, id: Str) -> Person {
  db.people.get(id) else fail calls.not_found("That person isn't in this household.")
}

// The jobs that aren't done, by id, oldest first.
pub fn jobs(db: State, _viewer: Viewer) -> List<(Text, Job)> { db.jobs.all().to_list() }

pub data Commitment { key job_id: Text, title: Text, span: Span }

// The jobs that someone is confirmed for.
pub fn commitments(db: State, viewer: Viewer, person_id: Str) -> List<Commitment> {
  claim result.sum(it => it.span.minutes()) == schedule_spec.minutes_booked(db, person_id)
  claim every minute: Int {
    result.any(it => it.span.has(minute)) == schedule_spec.is_booked(db, person_id, minute)
  }

  listings = jobs(db, viewer)
  var found = List<Commitment>()
  for at, (job_id, listed) in listings {
    invariant found.sum(it => it.span.minutes())
      == listings[..at].sum(((_, it)) => schedule_spec.minutes_in(it, person_id))
    invariant every minute: Int {
      found.any(it => it.span.has(minute))
        == listings[..at].any(((_, it)) => schedule_spec.is_working_on(it, person_id, minute))
    }

    span = listed.span_for(person_id) else continue
    found.push(Commitment { job_id, title: listed.details.title, span })
  }

  found
}

pub fn latest_done(db: State, _viewer: Viewer, count: Size) -> List<(Text, DoneJob)> {
  db.done.all_by(it => it.marked_at).reversed().limit(count).to_list()
}

pub fn minutes_done(db: State, _viewer: Viewer, person_id: Str) -> Int {
  db.done.sum_by(it => it.helped, person_id)
}

// Someone who has moved out has none, whatever they left behind.
pub fn free_times(db: State, _viewer: Viewer, person_id: Str) -> List<Span> {
  claim if not db.lives_here(person_id) { result.is_empty() }

  if not db.lives_here(person_id) { return [] }
  stored = db.free_times.get(person_id) else return []
  stored.read(private_rows.read_as(person_id))?.spans else []
}

// ## What may be done to a job

pub type Action = see | change | confirm | change_time | call_off | drop_out | mark_done

// Returns why the viewer may not do this, or none if they may. The page's buttons come from this
// too, so it offers only what the server would allow.
pub fn refusal(viewer: Viewer, saved: Job, action: Action) -> Str? {
  has_crew = saved.booking is not none
  is_in_crew = saved.span_for(viewer.id) is not none
  match action {
    :change if not viewer.is_organizer and saved.listed_by != viewer.id =>
      "Only whoever listed this job, or an organizer, can change it."
    :change if has_crew => "This job has a confirmed crew. Call it off before changing the job."
    :confirm if not viewer.is_organizer => "Only an organizer can confirm a crew."
    :confirm if has_crew => "This job already has a confirmed crew."
    :change_time if not viewer.is_organizer => "Only an organizer can change a job's time."
    :call_off if not viewer.is_organizer => "Only an organizer can call off a crew."
    :change_time | :call_off | :drop_out | :mark_done if not has_crew =>
      "This job has no confirmed crew now."
    :drop_out if not is_in_crew => "You aren't in this job's crew."
    :mark_done if not is_in_crew => "Only a member of its crew can mark a job done."
    :see | :change | :confirm | :change_time | :call_off | :drop_out | :mark_done => none
  }
}

pub fn job(db: State, viewer: Viewer, id: Str, action: Action) -> Job {
  if db.done.get(id) is some(done) {
    fail calls.invalid(
      "{person(db, viewer, done.marked_by).name} has already marked that job done."
    )
  }

  saved = db.jobs.get(id) else fail calls.not_found("That job is no longer on the list.")
  if refusal(viewer, saved, action) is some(reason) { fail calls.forbidden(reason) }
  saved
}
