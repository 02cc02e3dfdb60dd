import calls { Edit, Seen }
import server/scenarios { Checkpoint, checkpoint, kill, last_as_reply, set_peer, start, wait }
import ../share/job { Booking, Details }
import ./board { book }
import ./house { between, House, move_in }
import ./main { play }
import ./people

with scenarios

// Waits for the mail, and returns the first line of the latest that each person has had.
fn inboxes(since: Checkpoint) -> List<Text> {
  wait(20s)
  ["admin", "ann", "bo", "cy"].filter_map(name => {
    mails = since.outgoing_calls("MAIL {name}@example.com")
    if mails.is_empty() { none } else { "{name}: {last_as_reply(mails).body.lines()[0]}" }
  })
}

test "a crew is told when it's confirmed, and the rest of it when someone drops out or moves out" {
  play(() => {
    House { olga, ann, bo, .. } = move_in()
    for person in [ann, bo] { person.offer(:tue, "10:00", "12:00") }
    (at_first, when) = (checkpoint(), "Tuesday 2 March, 10:00 to 10:30 UTC")
    sofa = book(olga, Details { title: "Sofa" })
    news = "You're confirmed for “Sofa” on {when}. The crew is Ann, Bo."
    expect inboxes(at_first) == ["ann: {news}", "bo: {news}"]

    later = checkpoint()
    if each(true, false) {
      bo.client.send(Server.crews.drop_out(sofa))
    } else {
      olga.client.send(Server.people.move_out(bo.id))
    }

    expect inboxes(later) == ["ann: “Sofa” is back on the list, so you aren't needed on {when}."]
  })
}

// ## While the relay is down

const moving = Details { title: "Sofa" }

// Ann and Bo are confirmed for Tuesday from 10:00 to 10:30, and then `meanwhile` happens, all
// before any mail gets through. Returns the first line of each mail that Ann gets in the end,
// sorted.
fn after_outage(meanwhile: fn(House, Proposal)) -> List<Text> {
  home = move_in()
  for person in [home.ann, home.bo, home.cy] { person.offer(:tue, "10:00", "12:00") }
  since = checkpoint()
  set_peer("smtp", :down)
  meanwhile(home, book(home.olga, moving).value)
  wait(10s)
  set_peer("smtp", :ok)
  wait(15m)
  since.outgoing_calls("MAIL ann@example.com")
    .map(it => Text(last_as_reply([it]).body.lines()[0]))
    .sorted()
}

// Calls off `first`, and confirms the same job again.
fn replan(home: House, first: Proposal, details: Details, booking: Booking) {
  home.olga.client.send(Server.crews.call_off(Seen.of(first)))
  home.olga.update(first.job_id, first.details, details)
  home.olga.client.send(Server.crews.confirm(Seen.of(Proposal { ..first, details, booking })))
}

fn confirmation(times: Str, crew: Str = "Ann, Bo", title: Str = "Sofa") -> Text {
  "You're confirmed for “{title}” on Tuesday 2 March, {times} UTC. The crew is {crew}."
}

const release =
  "“Sofa” is back on the list, so you aren't needed on Tuesday 2 March, 10:00 to 10:30 UTC."

test "a mail that's still true arrives after an outage and a restart" {
  play(() => {
    mails = after_outage((_, _) => {
      kill()
      start([])
    })

    expect mails == [confirmation("10:00 to 10:30")]
  })
}

test "a confirmation is dropped once the crew has been called off" {
  play(() => {
    mails =
      after_outage((home, first) => home.olga.client.send(Server.crews.call_off(Seen.of(first))))
    expect mails == [release]
  })
}

test "a confirmation is dropped once the job is done" {
  play(() => {
    mails =
      after_outage((home, first) => home.bo.client.send(Server.crews.mark_done(Seen.of(first))))
    expect mails.is_empty()
  })
}

test "only the latest is sent if the job now has another end, or an overlapping start" {
  play(() => {
    (from, until) = each(("10:00", "11:00"), ("10:00", "10:15"), ("10:15", "10:45"))
    moved = between(:tue, from, until)
    mails = after_outage((home, first) => {
      replan(
        home,
        first,
        Details { ..moving, minutes: moved.minutes() },
        Booking { ..first.booking, span: moved },
      )
    })

    expect mails == [confirmation("{from} to {until}")]
  })
}

test "only the latest is sent if the rest of the crew has changed" {
  play(() => {
    mails = after_outage((home, first) => {
      replan(home, first, moving, Booking { ..first.booking, crew: [home.ann.id, home.cy.id] })
    })

    expect mails == [confirmation("10:00 to 10:30", crew: "Ann, Cy")]
  })
}

test "only the latest is sent if the job has another title" {
  play(() => {
    mails =
      after_outage((home, first) => replan(home, first, Details { title: "Piano" }, first.booking))
    expect mails == [confirmation("10:00 to 10:30", title: "Piano")]
  })
}

test "someone is still told that they aren't needed if the job has gone to others" {
  play(() => {
    mails = after_outage((home, first) => {
      replan(home, first, moving, Booking { ..first.booking, crew: [home.bo.id, home.cy.id] })
    })

    expect mails == [release]
  })
}

test "someone is told about both times if the job has moved to a later one" {
  play(() => {
    mails = after_outage((home, first) => {
      replan(home, first, moving, Booking {
        ..first.booking,
        span: between(:tue, "10:30", "11:00"),
      })
    })

    expect mails == [confirmation("10:30 to 11:00"), release]
  })
}

test "a call-off doesn't release someone from a time that another job now needs them for" {
  play(() => {
    mails = after_outage((home, first) => {
      home.olga.client.send(Server.crews.call_off(Seen.of(first)))
      _ = book(home.olga, Details { title: "Rug" })
    })

    expect mails == [confirmation("10:00 to 10:30", title: "Rug"), release]
    expect release.contains("needed for “Sofa” on")
  })
}

test "a call-off doesn't say that a job is back on the list once others have done it" {
  play(() => {
    mails = after_outage((home, first) => {
      booking = Booking { ..first.booking, crew: [home.bo.id, home.cy.id] }
      replan(home, first, moving, booking)
      home.bo.client.send(Server.crews.mark_done(Seen.of(Proposal { ..first, booking })))
    })

    expect mails.size == 1 and not mails[0].contains("back on the list")
  })
}

test "a notice that an earlier release queued is still read, and is judged by its start" {
  queued = json.decode_saved<Notice>(
    `{"person_id":"ann","job_id":"sofa","start":200,"is_on":true,"subject":"","text":""}`
  )

  from = each(200, 300)
  booking = Booking { span: Span { start: from, end: from + 30 }, crew: ["ann", "bo"] }
  saved = Job { details: moving, listed_by: "ann", booking }
  expect queued.is_current(saved) == (from == 200)
  expect Notice { ..queued, is_on: false }.is_current(saved) == (from == 300)
}
