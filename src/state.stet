// What the server saves, and the list of rules that every change has to keep. rules.stet spells out
// each one, and rules.tests breaks it, in the same order and under the same headings.
import server/members
import server/private_rows { Private }
import server/saved_state
import server/store
import ../share/job { Booking, Details }
import ../share/span { are_apart, Minute, Span }
import ./roles { Role }
import ./rules

pub type Name = Text
  where not it.is_blank() and it.char_count() <= 40, "Enter a name of up to 40 characters."

// `zone` is a name such as "Europe/Lisbon".
pub data Household { name: Name, zone: Text }

// A person is never removed, since jobs and their history go on naming them.
pub data Person { name: Name, has_moved_out: Bool = false }

// If two touched, a job that ran from one into the other would be missed or refused.
pub type FreeTimes { pub readonly spans: List<Span> }
  claim are_apart(@spans)

pub FreeTimes is store.Row

pub fn FreeTimes.new(spans: [Span]) -> FreeTimes {
  proved require are_apart(spans)

  FreeTimes { spans }
}

// `waited_on` names a job that this one comes after, whose crew fell through.
pub type Reason = called_off | dropped_out | moved_out | missed | waited_on(title: Text)

// Why a job that had a crew is back on the list. `person` is who called it off, or who left.
pub data Setback { reason: Reason, person: Text, span: Span }

// `booking` is none until a crew has been confirmed.
pub data Job {
  details: Details,
  listed_by: Text,
  booking: Booking? = none,
  setback: Setback? = none,
} where booking?.suits(details) != false

// When this person is confirmed to work on the job, if they are.
pub fn Job.span_for(self, person_id: Str) -> Span? {
  claim (result is not none) == (@booking?.crew.has(person_id) == true)
  claim result is none or result == @booking?.span

  if @booking is some(booking) and booking.crew.has(person_id) { booking.span } else { none }
}

// Whether it's confirmed for a time that hasn't ended.
pub fn Job.is_due(self, now: Minute) -> Bool { @booking is some(booking) and booking.is_due(now) }

// When this person is to work on the job, if it's still due.
pub fn Job.due_span_for(self, person_id: Str, now: Minute) -> Span? {
  if @is_due(now) { @span_for(person_id) } else { none }
}

pub data DoneJob { details: Details, booking: Booking, marked_by: Text, marked_at: Moment }

// `helped` adds up each person's minutes, so that no query has to read the whole history.
pub data DoneIndexes { marked_at: store.Index<Moment>, helped: store.Index<Text> }

pub DoneIndexes is store.Indexes<Text, DoneJob> {
  fn add_keys(edit self, _id: Text, job: DoneJob) {
    @marked_at.add(job.marked_at)
    for id in job.booking.crew { @helped.add_amount(id, job.details.minutes) }
  }
}

pub type State {
  pub household: Household? = none,                       // none until an organizer has set it up
  pub people: store.Table<Text, Person> = store.Table(),  // by account id

  // A job keeps its id when it moves from the first of these to the second.
  pub jobs: store.Table<Text, Job> = store.Table(),
  pub done: store.Table<Text, DoneJob, store.InMemory, DoneIndexes> = store.Table(),

  // By account id. These tell when the house is empty, so they would hurt most to leak.
  pub free_times: store.Table<Text, Private<FreeTimes>> = store.Table(),
}

pub State is store.Tables

pub fn State.lives_here(self, id: Str) -> Bool {
  claim result == (@people.row(id)?.has_moved_out == false)

  @people.get(id) is some(person) and not person.has_moved_out
}

pub const database = saved_state.Database<State>.new()

// People sign in with an email address that they've shown is theirs. Their session is in a cookie.
pub const store_options: saved_state.Options = saved_state.Options {
  members: members.Options {
    token_transport: :cookie,
    names: :confirmed_emails,
    top_role: Role.organizer.rank(),  // so that one organizer can move out another
  },
}

pub State is saved_state.Stored {
  keeps_members = true
  keeps_jobs = true  // These are the library's jobs, which send mail.
  staff_role = Role.organizer.rank()

  // This runs after every change. If a rule is broken, nothing is saved, and the log has its
  // sentence. Each `proved require` has the prover show that no change can break it.
  fn rules(before: State, after: State, edit tx: saved_state.Tx) {
    // ## The household and its people

    organizer_runs_household = tx.keeps_rule(
      "only an organizer changes the household, or who lives in it",
      rules.organizer_runs_household(before, after, tx),
    )
    proved require organizer_runs_household

    people_are_kept =
      tx.keeps_rule("a person is never removed", rules.people_are_kept(before, after))
    proved require people_are_kept

    names_are_distinct = tx.keeps_rule(
      "nobody is given a name that another housemate has",
      rules.names_are_distinct(before, after),
    )
    proved require names_are_distinct

    names_are_own =
      tx.keeps_rule("nobody changes someone else's name", rules.names_are_own(before, after, tx))
    proved require names_are_own

    // ## Who changes a job or a free time

    only_housemates_act = tx.keeps_rule(
      "only someone who lives here changes a job or a free time",
      rules.only_housemates_act(before, after, tx),
    )
    proved require only_housemates_act

    jobs_are_listed_in_own_name = tx.keeps_rule(
      "nobody lists a job in someone else's name",
      rules.jobs_are_listed_in_own_name(before, after, tx),
    )
    proved require jobs_are_listed_in_own_name

    lister_is_fixed = tx.keeps_rule(
      "a job stays in the name of whoever listed it",
      rules.lister_is_fixed(before, after),
    )
    proved require lister_is_fixed

    lister_changes_job = tx.keeps_rule(
      "only whoever listed a job, or an organizer, changes it",
      rules.lister_changes_job(before, after, tx),
    )
    proved require lister_changes_job

    times_are_own = tx.keeps_rule(
      "nobody changes someone else's free times",
      rules.times_are_own(before, after, tx),
    )
    proved require times_are_own

    confirmed_times_stay = tx.keeps_rule(
      "nobody withdraws a time while they're confirmed for it",
      rules.confirmed_times_stay(before, after, tx),
    )
    proved require confirmed_times_stay

    // ## Confirming a crew, and changing its time

    organizer_confirms_ahead = tx.keeps_rule(
      "only an organizer confirms a crew, and not for a time that has passed",
      rules.organizer_confirms_ahead(before, after, tx),
    )
    proved require organizer_confirms_ahead

    crews_are_free = tx.keeps_rule(
      "nobody is confirmed unless they live here and are free",
      rules.crews_are_free(before, after),
    )
    proved require crews_are_free

    crews_keep_to_hours = tx.keeps_rule(
      "no job is confirmed outside its dates and hours",
      rules.crews_keep_to_hours(before, after),
    )
    proved require crews_keep_to_hours

    crews_start_in_order = tx.keeps_rule(
      "no job is confirmed until those before it are, to end by its start",
      rules.crews_start_in_order(before, after),
    )
    proved require crews_start_in_order

    no_crew_due_after_lost_or_late_job = tx.keeps_rule(
      "no crew stays due after a job that has lost its crew, or now ends too late",
      rules.no_crew_due_after_lost_or_late_job(before, after, tx),
    )
    proved require no_crew_due_after_lost_or_late_job

    // Only the tests that break a rule on purpose skip this.
    if not tx.skips_proof {
      proved require rules.due_crews_stay_in_order(before, after, tx.now)
    }

    organizer_changes_time = tx.keeps_rule(
      "only an organizer changes a job's time, until it ends, and never its crew or length",
      rules.organizer_changes_time(before, after, tx),
    )
    proved require organizer_changes_time

    // ## Moving out and back in

    leavers_are_released = tx.keeps_rule(
      "nobody who moves out stays confirmed for a job that hasn't ended",
      rules.leavers_are_released(before, after, tx),
    )
    proved require leavers_are_released

    returners_have_no_times = tx.keeps_rule(
      "whoever moves back in has no free times",
      rules.returners_have_no_times(before, after),
    )
    proved require returners_have_no_times

    returners_are_housemates = tx.keeps_rule(
      "whoever moves back in is made a plain housemate",
      rules.returners_are_housemates(before, after, tx),
    )
    proved require returners_are_housemates

    // ## Calling off a crew, and marking a job done

    organizer_or_crew_calls_off = tx.keeps_rule(
      "only an organizer or one of its members calls off a crew",
      rules.organizer_or_crew_calls_off(before, after, tx),
    )
    proved require organizer_or_crew_calls_off

    crew_marks_done = tx.keeps_rule(
      "only a member of its crew marks a job done, and only once",
      rules.crew_marks_done(before, after, tx),
    )
    proved require crew_marks_done

    done_is_truthful = tx.keeps_rule(
      "a job that's done is recorded as it was confirmed, with who marked it and when",
      rules.done_is_truthful(before, after, tx),
    )
    proved require done_is_truthful

    done_is_final =
      tx.keeps_rule("a job that's done stays done", rules.done_is_final(before, after))
    proved require done_is_final
  }

  // ## What's true of all the rows

  // A release also tests these on the rows that it starts with.
  fn invariants(before: State, after: State, edit checks: saved_state.Checks) {
    crews_never_clash = checks.keeps_rule(
      "nobody is confirmed for two jobs at once",
      rules.crews_never_clash(before, after),
    )
    proved require crews_never_clash

    done_is_off_the_list = checks.keeps_rule(
      "a job that's done is never back on the list",
      rules.done_is_off_the_list(before, after),
    )
    proved require done_is_off_the_list

    order_has_no_circle =
      checks.keeps_rule("no job comes after itself", rules.order_has_no_circle(before, after))
    proved require order_has_no_circle
  }
}
