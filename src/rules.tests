// These tests break each rule on purpose. The mutations never do, so nothing else would notice if a
// rule were weakened or removed.
import server/members
import server/private_rows { Private }
import ../share/job { Booking, Details }
import ../share/limits { Dates }
import ../share/span { Span }
import ./helpers/times { hours, march }
import ./roles { Role }
import ./state { database, DoneJob, FreeTimes, Household, Job, Person }

const present = Moment.epoch() + 100m

// It's minute 100. Olga is the organizer, and Ann has listed two jobs. She and Bo are confirmed for
// the sofa at minute 200. Everyone but Olga is free until minute 500. Di has moved out.
fn sample() -> State {
  var db = State {}
  for id in ["olga", "ann", "bo", "cy"] { db.people.put(id, Person { name: id }) }
  db.people.put("di", Person { name: "di", has_moved_out: true })
  db.jobs.put("rug", listed_by("ann"))
  db.jobs.put("sofa", booked(200, ["ann", "bo"]))
  db.done.put("fridge", done_by(0, ["ann", "bo"]))
  for id in ["ann", "bo", "cy", "di"] { set_free(edit db, id, 0, 500) }
  db
}

fn listed_by(id: Str) -> Job { Job { details: Details { title: "A job" }, listed_by: id } }

fn booked(start: Int, crew: List<Text>) -> Job {
  Job { ..listed_by("ann"), booking: Booking { span: Span { start, end: start + 30 }, crew } }
}

// Bo is the one who marks it.
fn done_by(start: Int, crew: List<Text>) -> DoneJob {
  Job { details, booking, .. } = booked(start, crew)
  DoneJob { details, booking: booking else never, marked_by: "bo", marked_at: present }
}

fn set_free(edit db: State, id: Str, start: Int, end: Int) {
  db.free_times.put(id, Private(id, FreeTimes([Span { start, end }])))
}

// Returns the name of the rule that stops `user_id` from making this edit, if there is one.
fn broken_by(user_id: Str, make_edit: fn(edit State), now: Moment = present) -> Text? {
  broken_from(sample(), user_id, now, make_edit)
}

fn broken_from(before: State, user_id: Str, now: Moment, make_edit: fn(edit State)) -> Text? {
  role: Role = if user_id == "olga" { :organizer } else { :housemate }
  var after = copy before, tx = saved_state.fake_tx(user_id, now, role.rank())
  make_edit(edit after)
  saved_state.run_rules(before, after, edit tx)
  tx.broken_rule.map(rule => "{rule.text()}")
}

// ## The household and its people

test "only an organizer changes the household, or who lives in it" {
  rule = "only an organizer changes the household, or who lives in it"
  (renamed, gone) = (Person { name: "New" }, Person { name: "cy", has_moved_out: true })
  expect broken_by("olga", db => db.people.put("cy", gone)) is none
  expect broken_by("ann", db => db.people.put("ann", renamed)) is none
  expect broken_by("ann", db => db.people.put("bo", renamed)) == rule
  expect broken_by("ann", db => db.people.put("ann", gone)) == rule
  expect broken_by("di", db => db.people.put("di", each(renamed, gone))) == rule
  expect broken_by("stranger", db => db.people.put("stranger", renamed)) == rule
  expect broken_by("ann", db => { db.household = Household { name: "Mine", zone: "UTC" } }) == rule
}

test "a person is never removed" {
  expect broken_by("olga", db => db.people.remove(each("cy", "di"))) == "a person is never removed"
}

test "nobody is given a name that another housemate has" {
  rule = "nobody is given a name that another housemate has"
  expect broken_by("ann", db => db.people.put("ann", Person { name: "BO" })) == rule
  expect broken_by("olga", db => db.people.put(each("new", "di"), Person { name: "Bo" })) == rule
  expect broken_by("ann", db => db.people.put("ann", Person { name: each("ANN", "Di") })) is none
}

test "nobody changes someone else's name" {
  rule = "nobody changes someone else's name"
  expect broken_by("olga", db => db.people.put("cy", Person { name: each("Ed", "Cy") })) == rule
  expect broken_by("olga", db => db.people.put("di", Person { name: "Ed", has_moved_out: true }))
    == rule
  expect broken_by("olga", db => db.people.put(each("olga", "new"), Person { name: "Ed" })) is none
}

// ## Who changes a job or a free time

test "only someone who lives here changes a job or a free time" {
  rule = "only someone who lives here changes a job or a free time"
  outsider = each("di", "stranger", "")  // A visitor's id is empty.
  expect broken_by(outsider, db => db.jobs.put("new", listed_by(outsider))) == rule
  expect broken_by(outsider, db => set_free(edit db, outsider, 0, 10)) == rule
}

test "nobody lists a job in someone else's name" {
  expect broken_by("ann", db => db.jobs.put("new", listed_by("ann"))) is none
  expect broken_by(each("bo", "olga"), db => db.jobs.put("new", listed_by("ann")))
    == "nobody lists a job in someone else's name"
}

test "a job stays in the name of whoever listed it" {
  (taker, id) = (each("bo", "olga"), each("rug", "sofa"))
  expect broken_by(taker, db => {
    _ = db.jobs.update(id, job => { job.listed_by = taker })
  }) == "a job stays in the name of whoever listed it"
}

test "only whoever listed a job, or an organizer, changes it" {
  rule = "only whoever listed a job, or an organizer, changes it"
  edited = Job { details: Details { title: "Another job" }, listed_by: "ann" }
  expect broken_by(each("ann", "olga"), db => db.jobs.put("rug", edited)) is none
  expect broken_by("bo", db => db.jobs.put("rug", edited)) == rule
  expect broken_by("bo", db => db.jobs.remove("rug")) == rule
  expect broken_by(each("ann", "olga"), db => db.jobs.remove("sofa")) == rule
}

test "nobody changes someone else's free times" {
  expect broken_by("cy", db => set_free(edit db, "cy", 0, 10)) is none
  expect broken_by(each("bo", "olga"), db => set_free(edit db, "cy", 0, 10))
    == "nobody changes someone else's free times"
}

test "someone else's free times are only ever cleared, and only as they move back in" {
  rule = "nobody changes someone else's free times"
  expect broken_by("olga", db => clear_free(edit db, each("cy", "di"))) == rule
  expect broken_by_return([:housemate], (db, id) => set_free(edit db, id, 0, 10)) == rule
}

test "nobody withdraws a time while they're confirmed for it" {
  expect broken_by("bo", db => set_free(edit db, "bo", 200, 230)) is none
  expect broken_by("bo", db => set_free(edit db, "bo", 200, 229))
    == "nobody withdraws a time while they're confirmed for it"
}

// ## Confirming a crew, and changing its time

test "only an organizer confirms a crew, and not for a time that has passed" {
  rule = "only an organizer confirms a crew, and not for a time that has passed"
  expect broken_by("olga", db => db.jobs.put("rug", booked(100, ["ann", "bo"]))) is none
  expect broken_by("ann", db => db.jobs.put("rug", booked(100, ["ann", "bo"]))) == rule
  expect broken_by("olga", db => db.jobs.put("rug", booked(99, ["ann", "bo"]))) == rule
}

test "nobody is confirmed unless they live here and are free" {
  rule = "nobody is confirmed unless they live here and are free"
  expect broken_by("olga", db => db.jobs.put("rug", booked(471, ["ann", "bo"]))) == rule
  expect broken_by("olga", db => db.jobs.put("rug", booked(300, ["ann", "olga"]))) == rule
  expect broken_by("olga", db => db.jobs.put("rug", booked(300, ["ann", "di"]))) == rule
  expect rule == broken_by("olga", db => {
    db.people.put("cy", Person { name: "cy", has_moved_out: true })
    db.jobs.put("rug", booked(300, ["ann", "cy"]))
  })
}

test "no job is confirmed outside its dates and hours" {
  rule = "no job is confirmed outside its dates and hours"
  var rug = booked(300, ["ann", "bo"])
  rug.details.hours = hours("05:00", "05:30")
  expect broken_by("olga", db => db.jobs.put("rug", rug)) is none
  rug.details = each(
    Details { ..rug.details, hours: hours("04:00", "05:29") },
    Details { ..rug.details, dates: Dates { first: march(1) } },
  )
  expect broken_by("olga", db => db.jobs.put("rug", rug)) == rule
}

fn following(job: Job, earlier_id: Text) -> Job {
  Job { ..job, details: Details { ..job.details, after: [earlier_id] } }
}

test "no job is confirmed until those before it are, to end by its start" {
  rule = some("no job is confirmed until those before it are, to end by its start")
  (start, earlier_id, expected) =
    each((230, "rug", rule), (170, "sofa", rule), (230, "sofa", none), (170, "fridge", none))
  var before = sample()
  before.jobs.put("bed", following(listed_by("ann"), earlier_id))
  bed = following(booked(start, ["ann", "cy"]), earlier_id)
  expect broken_from(before, "olga", present, db => db.jobs.put("bed", bed)) == expected
}

// Ann and Cy are confirmed for the rug, which comes after the sofa, until minute 260.
fn chained() -> State {
  var db = sample()
  db.jobs.put("rug", following(booked(230, ["ann", "cy"]), "sofa"))
  db
}

fn call_off(edit db: State, ids: [Str]) {
  for id in ids {
    _ = db.jobs.update(id, job => { job.booking = none })
  }
}

test "no crew stays due after a job that has lost its crew, or now ends too late" {
  (rule, last_minute) = (
    "no crew stays due after a job that has lost its crew, or now ends too late",
    Moment.epoch() + 259m,
  )
  expect broken_from(chained(), "olga", last_minute, db => call_off(edit db, ["sofa"])) == rule
  expect broken_from(chained(), "olga", last_minute + 1m, db => call_off(edit db, ["sofa"])) is none
  moved = each(booked(300, ["ann", "bo"]), booked(200, ["cy", "bo"]))
  expect broken_from(chained(), "olga", present, db => db.jobs.put("sofa", moved)) == rule
}

test "a job may be given any time that ends by the start of the one after it" {
  var before = chained()
  before.people.put("ed", Person { name: "ed" })
  before.jobs.put("rug", following(booked(300, ["cy", "ed"]), "sofa"))
  (start, is_allowed) = each((150, true), (270, true), (271, false))
  moved = booked(start, ["ann", "bo"])
  broken = broken_from(before, "olga", present, db => db.jobs.put("sofa", moved))
  expect (broken is none) == is_allowed
}

test "only an organizer changes a job's time, until it ends, and never its crew or length" {
  rule = "only an organizer changes a job's time, until it ends, and never its crew or length"
  (moved, last_minute) = (booked(300, ["ann", "bo"]), Moment.epoch() + 229m)
  expect broken_by("olga", db => db.jobs.put("sofa", moved), now: last_minute) is none
  expect broken_by("olga", db => db.jobs.put("sofa", moved), now: last_minute + 1m) == rule
  expect broken_by("olga", db => db.jobs.put("sofa", booked(each(200, 300), ["ann", "cy"]))) == rule

  // The rules that are listed before it stop these two first, so it's asked by itself.
  longer = Job {
    ..moved,
    details: Details { ..moved.details, minutes: 31 },
    booking: Booking { span: Span { start: 300, end: 331 }, crew: ["ann", "bo"] },
  }

  (role, changed) = each((Role.housemate, moved), (Role.organizer, longer))
  var after = sample()
  after.jobs.put("sofa", changed)
  expect not organizer_changes_time(
    sample(),
    after,
    saved_state.fake_tx("bo", present, role.rank()),
  )
}

// ## Moving out and back in

fn move_bo_out(edit db: State) {
  db.people.put("bo", Person { name: "bo", has_moved_out: true })
}

test "nobody who moves out stays confirmed for a job that hasn't ended" {
  expect broken_by("olga", move_bo_out, now: Moment.epoch() + each(100m, 200m, 229m))
    == "nobody who moves out stays confirmed for a job that hasn't ended"
  expect broken_by("olga", move_bo_out, now: Moment.epoch() + 230m) is none

  broken = broken_by("olga", db => {
    move_bo_out(edit db)
    db.jobs.put("sofa", listed_by("ann"))
  })

  expect broken is none
}

// Ed moves back in, and is given each of these roles in turn.
fn broken_by_return(given: [Role], make_edit: fn(edit State, Str)) -> Text? {
  var before = sample(), tx = saved_state.fake_tx("olga", present, Role.organizer.rank())
  id = members.add_account(edit tx, "ed@example.com", members.no_password(), database).id
  before.people.put(id, Person { name: "Ed", has_moved_out: true })
  set_free(edit before, id, 0, 500)

  var after = copy before
  after.people.put(id, Person { name: "Ed" })
  for role in given {
    members.set_role(edit tx, id, role.rank(), members.allowed_by_app(), database)
  }

  make_edit(edit after, id)
  saved_state.run_rules(before, after, edit tx)
  tx.broken_rule.map(rule => "{rule.text()}")
}

fn clear_free(edit db: State, id: Str) { db.free_times.remove(id) }

test "whoever moves back in has no free times" {
  expect broken_by_return([:housemate], (_, _) => {}) == "whoever moves back in has no free times"
  expect broken_by_return([:housemate], clear_free) is none
}

test "whoever moves back in is made a plain housemate" {
  rule = "whoever moves back in is made a plain housemate"
  expect broken_by_return([], clear_free) == rule
  expect broken_by_return([:housemate, :organizer], clear_free) == rule
}

// ## Calling off a crew, and marking a job done

test "only an organizer or one of its members calls off a crew" {
  expect broken_by(each("olga", "bo"), db => db.jobs.put("sofa", listed_by("ann"))) is none
  expect broken_by("cy", db => db.jobs.put("sofa", listed_by("ann")))
    == "only an organizer or one of its members calls off a crew"
}

test "a bystander calls off a crew only while it's due, and along with one that it comes after" {
  rule = "only an organizer or one of its members calls off a crew"
  expect broken_from(chained(), "bo", present, db => call_off(edit db, ["sofa", "rug"])) is none
  expect broken_from(chained(), "bo", present, db => call_off(edit db, ["rug"])) == rule
  ended = Moment.epoch() + 260m
  expect broken_from(chained(), "bo", ended, db => call_off(edit db, ["sofa", "rug"])) == rule

  var unrelated = sample()
  unrelated.jobs.put("rug", booked(230, ["ann", "cy"]))
  expect broken_from(unrelated, "bo", present, db => call_off(edit db, ["sofa", "rug"])) == rule
}

fn finish(edit db: State, id: Str, crew: List<Text>) {
  db.jobs.remove(id)
  db.done.put(id, done_by(200, crew))
}

test "only a member of its crew marks a job done, and only once" {
  rule = "only a member of its crew marks a job done, and only once"
  expect broken_by("bo", db => finish(edit db, "sofa", ["ann", "bo"])) is none
  expect broken_by("olga", db => finish(edit db, "sofa", ["ann", "bo"])) == rule
  expect broken_by("bo", db => finish(edit db, "sofa", ["cy", "bo"])) == rule
  expect broken_by("bo", db => finish(edit db, "rug", ["ann", "bo"])) == rule
  expect broken_by("bo", db => db.done.put("sofa", done_by(200, ["ann", "bo"]))) == rule
}

test "a job that's done is recorded as it was confirmed, with who marked it and when" {
  honest = done_by(200, ["ann", "bo"])
  forged = each(
    DoneJob { ..honest, details: Details { ..honest.details, minutes: 1440 } },
    DoneJob { ..honest, details: Details { ..honest.details, title: "Another job" } },
    DoneJob { ..honest, marked_by: "ann" },
    DoneJob { ..honest, marked_at: present + 1m },
  )

  broken = broken_by("bo", db => {
    db.jobs.remove("sofa")
    db.done.put("sofa", forged)
  })

  expect broken == "a job that's done is recorded as it was confirmed, with who marked it and when"
}

test "a job that's done stays done" {
  expect broken_by(each("ann", "olga"), db => db.done.remove("fridge"))
    == "a job that's done stays done"
}

// ## What's true of all the rows

test "nobody is confirmed for two jobs at once" {
  expect broken_by("olga", db => db.jobs.put("rug", booked(each(170, 230), ["cy", "bo"]))) is none
  expect broken_by("olga", db => db.jobs.put("rug", booked(each(171, 229), ["cy", "bo"])))
    == "nobody is confirmed for two jobs at once"
}

test "a job that's done is never back on the list" {
  lister = each("bo", "olga")
  expect broken_by(lister, db => db.jobs.put("fridge", listed_by(lister)))
    == "a job that's done is never back on the list"
}

test "no job comes after itself" {
  rule = some("no job comes after itself")
  (earlier_id, expected) = each(("rug", rule), ("bed", rule), ("lamp", rule), ("sofa", none))
  broken = broken_by("ann", db => {
    db.jobs.put("rug", following(listed_by("ann"), earlier_id))
    db.jobs.put("bed", following(listed_by("ann"), "rug"))
    db.jobs.put("lamp", following(listed_by("ann"), "bed"))
  })

  expect broken == expected
}
