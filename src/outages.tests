// What a crew is told if the relay is down or slow.
import calls { Seen }
import server/scenarios { checkpoint, kill, PeerResponse, set_peer, start, wait }
import ../share/job { Booking, Details }
import ./crews { Proposal }
import ./helpers/bookings { as_confirmed, book, booking, change, proposal }
import ./helpers/house { House, move_in }
import ./helpers/inbox { end_outage, inboxes, inboxes_so_far }
import ./helpers/setups { confirm_sofa, confirm_sofa_for_three }
import ./helpers/times { between, Day, hours, wait_until }
import ./main { play }

with scenarios

// ## Before the crew has heard anything

const moving = Details { title: "Sofa" }

// Ann and Bo are confirmed for Tuesday from 10:00 to 10:30, and then `meanwhile` happens, all
// before any mail gets through. Returns the first line of each mail that Ann gets in the end,
// sorted.
fn after_outage(meanwhile: fn(House, Proposal)) -> List<Text> {
  home = move_in()
  for person in [home.ann, home.bo, home.cy] { person.offer(:tue, "10:00", "12:00") }
  since = checkpoint()
  set_peer("smtp", :down)
  meanwhile(home, book(home.olga, moving).value)
  wait(10s)
  end_outage()
  inboxes(since).of("ann").map(it => it.lines[0]).sorted()
}

// Calls off `first`, and confirms the same job again.
fn replan(home: House, first: Proposal, details: Details, booking: Booking) {
  home.olga.client.send(Server.crews.call_off(Seen.of(first)))
  home.olga.update(first.job_id, first.details, details)
  home.olga.client.send(Server.crews.confirm(Seen.of(Proposal { ..first, details, booking })))
}

fn confirmation(times: Str, crew: Str = "Ann, Bo", title: Str = "Sofa") -> Text {
  "You're confirmed for “{title}” on Tuesday 2 March, {times} UTC. The crew is {crew}."
}

fn already_done(times: Str, marked_by: Str) -> Text {
  "“Sofa” on Tuesday 2 March, {times} is already done, and doesn't need you then. "
    + "{marked_by} marked it done."
}

const release = "You're no longer needed for “Sofa” on Tuesday 2 March, 10:00 to 10:30 UTC."

test "a mail that's still true arrives after an outage and a restart" {
  play(() => {
    mails = after_outage((_, _) => {
      kill()
      start([])
    })

    expect mails == [confirmation("10:00 to 10:30")]
  })
}

test "a confirmation is dropped once the crew has been called off" {
  play(() => {
    mails =
      after_outage((home, first) => home.olga.client.send(Server.crews.call_off(Seen.of(first))))
    expect mails == [release]
  })
}

test "a confirmation is dropped once the job is done" {
  play(() => {
    mails =
      after_outage((home, first) => home.bo.client.send(Server.crews.mark_done(Seen.of(first))))
    expect mails == [already_done("10:00 to 10:30 UTC", "Bo")]
  })
}

test "after an outage, a time is called off if its job has another end, or an overlapping start" {
  play(() => {
    (from, until) = each(("10:00", "11:00"), ("10:00", "10:15"), ("10:15", "10:45"))
    moved = between(:tue, from, until)
    mails = after_outage((home, first) => {
      replan(
        home,
        first,
        Details { ..moving, minutes: moved.minutes() },
        Booking { ..first.booking, span: moved },
      )
    })

    expect mails == [confirmation("{from} to {until}"), release]
  })
}

test "after an outage, only the latest confirmation is sent if the rest of the crew has changed" {
  play(() => {
    mails = after_outage((home, first) => {
      replan(home, first, moving, Booking { ..first.booking, crew: [home.ann.id, home.cy.id] })
    })

    expect mails == [confirmation("10:00 to 10:30", crew: "Ann, Cy")]
  })
}

test "after an outage, a job is called off under its first title if it has another" {
  play(() => {
    mails =
      after_outage((home, first) => replan(home, first, Details { title: "Piano" }, first.booking))
    expect mails == [confirmation("10:00 to 10:30", title: "Piano"), release]
  })
}

test "someone is still told that they aren't needed if the job has gone to others" {
  play(() => {
    mails = after_outage((home, first) => {
      replan(home, first, moving, Booking { ..first.booking, crew: [home.bo.id, home.cy.id] })
    })

    expect mails == [release]
  })
}

test "someone is told about both times if the job has moved to a later one" {
  play(() => {
    mails = after_outage((home, first) => {
      replan(home, first, moving, Booking {
        ..first.booking,
        span: between(:tue, "10:30", "11:00"),
      })
    })

    expect mails == [confirmation("10:30 to 11:00"), release]
  })
}

test "a call-off doesn't release someone from a time that another job now needs them for" {
  play(() => {
    mails = after_outage((home, first) => {
      home.olga.client.send(Server.crews.call_off(Seen.of(first)))
      _ = book(home.olga, Details { title: "Rug" })
    })

    expect mails == [confirmation("10:00 to 10:30", title: "Rug"), release]
  })
}

test "a call-off doesn't say that a job is back on the list once others have done it" {
  play(() => {
    mails = after_outage((home, first) => {
      booking = Booking { ..first.booking, crew: [home.bo.id, home.cy.id] }
      replan(home, first, moving, booking)
      home.bo.client.send(Server.crews.mark_done(Seen.of(Proposal { ..first, booking })))
    })

    expect mails == [release]
  })
}

// ## A job whose time is changed

fn new_time(times: Str, left: Str) -> Text {
  "“Sofa” is now on Tuesday 2 March, {times} UTC, instead of Tuesday 2 March, {left} UTC. "
    + "The crew is still Ann, Bo."
}

test "the news of a new time outlasts an outage and a restart, and replaces the confirmation" {
  play(() => {
    mails = after_outage((home, first) => {
      change(home.olga, first.job_id, :tue, "11:00")
      kill()
      start([])
    })

    expect mails == [new_time("11:00 to 11:30", "10:00 to 10:30")]
  })
}

test "after two changes only the latest time is given, and the first is called off if it's left" {
  (from, until, is_left) = each(
    ("11:30", "12:00", true),
    ("10:15", "10:45", true),
    ("10:30", "11:00", true),
    ("10:00", "10:30", false),
  )

  play(() => {
    mails = after_outage((home, first) => {
      for clock in ["11:00", from] { change(home.olga, first.job_id, :tue, clock) }
    })

    latest = new_time("{from} to {until}", "11:00 to 11:30")
    expect mails == [if is_left { release } else { confirmation("10:00 to 10:30") }, latest]
  })
}

test "if a job is brought forward and the news is held up past it, its old time is called off" {
  (clock, is_done, told): (Str, Bool, List<Text>) = each(
    ("09:00", false, [new_time("08:45 to 09:15", "10:00 to 10:30")]),
    ("09:00", true, [release]),
    ("09:15", false, [release]),
    ("10:30", false, []),
  )

  play(() => {
    House { olga, ann, bo, .. } = move_in()
    for person in [ann, bo] { person.offer(:tue, "10:00", "12:00") }
    id = book(olga, moving).value.job_id
    for person in [ann, bo] { person.offer(:tue, "08:00", "10:00") }
    wait(1m)
    set_peer("smtp", :down)
    change(olga, id, :tue, "08:45")
    wait_until(:tue, clock)
    if is_done { bo.client.send(Server.crews.mark_done(as_confirmed(bo, id))) }

    since = checkpoint()
    end_outage()
    expect inboxes(since).openings()
      == ["ann", "bo"].flat_map(name => told.map(it => "{name}: {it}"))
  })
}

// ## After the crew has heard of a plan

const first_call_off = "You're no longer needed for “Sofa” on Tuesday 2 March, 18:00 to 19:00 GMT."

test "a time is taken back under its old title, though the renamed job overlaps it" {
  (from, until) = each(("18:45", "19:45"), ("18:00", "19:00"))
  play(() => {
    (House { olga, ann, bo, .. }, id) = confirm_sofa()
    (since, first) = (checkpoint(), as_confirmed(olga, id))
    set_peer("smtp", :down)
    olga.client.send(Server.crews.call_off(first))
    title = "Take the couch to the tip"
    renamed = Details { ..first.value.details, title, hours: hours(from, "21:00") }
    olga.update(id, first.value.details, renamed)
    olga.client.send(Server.crews.confirm(proposal(olga, id, booking(:tue, from, until, [
      ann,
      bo,
    ]))))
    wait(2m)
    end_outage()
    when = "Tuesday 2 March, {from} to {until} GMT"
    expect inboxes(since).texts("ann").sorted() == [
      "You're confirmed for “{title}” on {when}. The crew is Ann, Bo.",
      "{first_call_off} It's now called “{title}”, and you're needed for it on {when}.",
    ]
  })
}

test "a job's first time is taken back after several changes, the last of which has passed" {
  play(() => {
    (House { olga, ann, bo, .. }, id) = confirm_sofa()
    for person in [ann, bo] { person.offer(:mon, "10:00", "12:00") }
    since = checkpoint()
    set_peer("smtp", :down)
    change(olga, id, :sat, "10:00")
    change(olga, id, :tue, "18:30")
    wait(25m)
    change(olga, id, :mon, "10:00")
    wait_until(:mon, "11:30")
    end_outage()
    mails = inboxes(since).texts("ann")
    expect mails.any(it => it.starts_with(first_call_off))
    expect mails.all(it => it.ends_with("You aren't needed for it at any time to come."))
  })
}

test "a call-off that comes after the news of a new time gives that time too" {
  play(() => {
    (House { olga, .. }, id) = confirm_sofa()
    since = checkpoint()
    set_peer("smtp", :down)
    change(olga, id, :sat, "10:00")
    wait(2m)
    set_peer("smtp", :ok)
    change(olga, id, :tue, "19:00")
    wait(15m)
    when = "Tuesday 2 March, 19:00 to 20:00 GMT"
    expect inboxes(since).texts("ann") == [
      "“Sofa” is now on {when}, instead of Saturday 6 March, 10:00 to 11:00 GMT. "
        + "The crew is still Ann, Bo.",
      "{first_call_off} You're needed for it on {when}.",
    ]
  })
}

test "after two changes and a restart, the latest time is given and the first is called off" {
  play(() => {
    (House { olga, .. }, id) = confirm_sofa()
    since = checkpoint()
    set_peer("smtp", :down)
    change(olga, id, :sat, "10:00")
    change(olga, id, :tue, "19:00")
    start([])
    end_outage()
    when = "Tuesday 2 March, 19:00 to 20:00 GMT"
    expect inboxes(since).of("ann").map(it => it.lines[..it.lines.size - 2].join("\n")).sorted()
      == [
        "{first_call_off}\nYou're needed for it on {when}.",
        "“Sofa” is now on {when}, instead of Saturday 6 March, 10:00 to 11:00 GMT. "
          + "The crew is still Ann, Bo.",
      ]
  })
}

const done_by_ann = already_done("10:00 to 11:00 GMT", "Ann")

test "a crew hears that its job is done after an outage and a restart, just if its time hasn't ended" {
  (day, clock, is_in_time) =
    each((Day.mon, "19:00", true), (Day.tue, "10:30", true), (Day.tue, "11:00", false))
  play(() => {
    home = move_in()
    sofa = confirm_sofa_for_three(home)
    wait(1m)
    set_peer("smtp", :down)
    home.ann.client.send(Server.crews.mark_done(sofa))
    kill()
    start([])
    wait_until(day, clock)

    since = checkpoint()
    set_peer("smtp", :ok)
    wait(25m)
    expect inboxes(since).openings()
      == if is_in_time { ["bo: {done_by_ann}", "cy: {done_by_ann}"] } else { [] }
  })
}

// ## A relay that refuses mail, or is slow

test "a crew is still told if the relay refuses its mail for a minute, as at a sending limit" {
  play(() => {
    House { olga, ann, bo, .. } = move_in()
    for person in [ann, bo] { person.offer(:tue, "10:00", "12:00") }
    set_peer("smtp", :status(550))
    _ = book(olga, moving)
    wait(1m)
    since = checkpoint()
    end_outage()
    expect inboxes(since).openings()
      == ["ann", "bo"].map(name => "{name}: {confirmation("10:00 to 10:30")}")
  })
}

// The job is on Friday from 10:00 to 12:00, which is 97 to 99 hours away.
test "however the relay fails, a mail is sent once it recovers, just if its time hasn't ended" {
  set_time_limit(2m)
  trouble: PeerResponse = each(:down, :drop, :status(451), :status(550))
  (outage, is_on) = (each(1m, 98h, 99h), each(true, false))
  play(() => {
    House { olga, ann, .. } = move_in()
    for person in [olga, ann] { person.offer(:fri, "10:00", "12:00") }
    set_peer("smtp", trouble)
    sofa = book(olga, Details { ..moving, minutes: 120 })
    if not is_on { olga.client.send(Server.crews.call_off(sofa)) }
    wait(outage)

    since = checkpoint()
    set_peer("smtp", :ok)
    wait(30m)
    news = if is_on { "You're helping with" } else { "Called off:" }
    subjects = inboxes(since).subjects("ann")
    expect subjects.size == if outage < 99h { 1 } else { 0 }
    expect subjects.all(it => it == "{news} “Sofa” on Friday 5 March, 10:00 to 12:00 UTC")
  })
}

test "a call-off waits for a confirmation that a slow relay hasn't taken yet" {
  play(() => {
    House { olga, ann, bo, .. } = move_in()
    for person in [ann, bo] { person.offer(:tue, "10:00", "12:00") }
    since = checkpoint()
    set_peer("smtp", :slow(20s))
    sofa = book(olga, moving)
    wait(2s)
    set_peer("smtp", :ok)
    olga.client.send(Server.crews.call_off(sofa))
    wait(15s)
    expect inboxes_so_far(since).of("ann").size == 1
    expect inboxes(since).of("ann").map(it => it.lines[0])
      == [confirmation("10:00 to 10:30"), release]
  })
}

test "the news that a job is done waits for a confirmation that a slow relay hasn't taken yet" {
  play(() => {
    (home, since) = (move_in(), checkpoint())
    set_peer("smtp", :slow(20s))
    sofa = confirm_sofa_for_three(home)
    wait(2s)
    set_peer("smtp", :ok)
    home.ann.client.send(Server.crews.mark_done(sofa))
    wait(15s)
    expect inboxes_so_far(since).of("bo").size == 1
    expect inboxes(since).of("bo").map(it => it.lines[0])[1..] == [done_by_ann]
  })
}
