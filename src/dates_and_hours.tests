import test_tabs { css }
import time { Date }
import server/scenarios { kill, start }
import ../share/job { Booking, Details }
import ../share/limits { Dates, Hours }
import ../share/span { Span }
import ./board
import ./crews
import ./free_times
import ./helpers/bookings { booking, proposal, stage }
import ./helpers/house { House, move_in_to_london, resident }
import ./helpers/times { at, Day, during, hours, march, wait_until }
import ./jobs
import ./main { play }

with scenarios, test_tabs

fn tip(minutes: Int = 120) -> Details {
  Details { title: "Tip", minutes, hours: hours("10:00", "16:00", [:saturday, :sunday]) }
}

fn free_on_tuesday_and_saturday() -> House {
  people = move_in_to_london()
  for person in [people.ann, people.bo] {
    person.offer(:tue, "18:00", "21:00")
    person.offer(:sat, "08:00", "12:00")
  }

  people
}

test "a job is suggested and confirmed only within its hours" {
  play(() => {
    House { olga, ann, bo, .. } = free_on_tuesday_and_saturday()
    (id, on_time) = (ann.list(tip()), booking(:sat, "10:00", "12:00", [ann, bo]))
    expect stage(ann, id) == :suggested(on_time)

    on_tuesday = proposal(olga, id, booking(:tue, "18:00", "20:00", [ann, bo]))
    expect olga.refusal(Server.crews.confirm(on_tuesday))
      == "That time is outside this job's days of the week."
    too_soon = proposal(olga, id, booking(:sat, "09:59", "11:59", [ann, bo]))
    expect olga.refusal(Server.crews.confirm(too_soon)) == "That time is outside this job's hours."
    olga.client.send(Server.crews.confirm(proposal(olga, id, on_time)))
  })
}

test "the hint of when you could complete a crew keeps to the job's hours" {
  play(() => {
    House { ann, bo, cy, .. } = free_on_tuesday_and_saturday()
    _ = ann.list(tip())
    bo.client.send(Server.free_times.withdraw(bo.free()))
    expect cy.client.open_tab("/").texts(css(".chance p"))
      == ["You could join Ann: Sat, Mar 6, 10:00 AM – 12:00 PM"]
  })
}

fn wardrobe(minutes: Int, last_day: Int) -> Details {
  Details { title: "Wardrobe", minutes, dates: Dates { first: march(3), last: march(last_day) } }
}

fn from_ten_at_night(day: Day, minutes: Int) -> Span {
  Span { start: at(day, "22:00"), end: at(day, "22:00") + minutes }
}

fn free_on_weeknights() -> House {
  (people, nights) = (move_in_to_london(), Day.all[..5].map(day => from_ten_at_night(day, 240)))
  for person in [people.ann, people.bo] { person.client.send(Server.free_times.offer(nights)) }
  people
}

test "a job may cross midnight between its dates, but not out of them" {
  play(() => {
    House { olga, ann, bo, .. } = free_on_weeknights()
    id = ann.list(wardrobe(150, 4))
    suggested = Booking { span: from_ten_at_night(:wed, 150), crew: [ann.id, bo.id] }
    expect ann.client.send(Server.board.closeup(id)).choices == [suggested]

    for (day, refusal) in [
      (Day.tue, "That time starts before this job's first day."),
      (Day.thu, "That time runs past this job's last day."),
    ] {
      outside = proposal(olga, id, Booking { ..suggested, span: from_ten_at_night(day, 150) })
      expect olga.refusal(Server.crews.confirm(outside)) == refusal
    }

    ann.update(id, wardrobe(150, 4), wardrobe(150, 3))
    expect stage(ann, id) is :waiting(_)
    ann.update(id, wardrobe(150, 3), wardrobe(120, 3))
    expect stage(ann, id) == :suggested(booking(:wed, "00:00", "02:00", [ann, bo]))
  })
}

test "hours follow the clocks and the zone, but a change of zone leaves a confirmed crew alone" {
  play(() => {
    House { olga, ann, bo, .. } = move_in_to_london()
    for person in [ann, bo] {
      person.client.send(Server.free_times.offer([during("03-28T00:00", "03-28T23:00")]))
    }

    id = ann.list(Details { title: "Gutters", minutes: 60, hours: hours("09:00", "12:00") })
    in_london = Booking { span: during("03-28T08:00", "03-28T09:00"), crew: [ann.id, bo.id] }
    expect stage(ann, id) == :suggested(in_london)
    seen = proposal(olga, id, in_london)
    olga.client.send(Server.crews.confirm(seen))
    olga.set_zone("America/New_York")
    kill()
    start([])
    expect ann.client.open_tab("/").texts(css("#confirmed .when"))
      == ["Sun, Mar 28, 4:00 AM – 5:00 AM"]

    if each(true, false) {
      ann.client.send(Server.crews.mark_done(seen))
    } else {
      olga.client.send(Server.crews.call_off(seen))
      expect stage(ann, id)
        == :suggested(Booking { ..in_london, span: during("03-28T13:00", "03-28T14:00") })
    }
  })
}

// ## The screens

test "a job says that a crew is free only outside its limits, if one is free at all" {
  play(() => {
    ann = free_on_tuesday_and_saturday().ann
    for minutes in [121, 241] { _ = ann.list(tip(minutes)) }
    expect ann.client.open_tab("/").texts(css("#waiting .obstacle"))
      == ["A crew is free, but only outside its limits.", "Nobody has 4 h 1 min free yet."]
  })
}

test "a job stays on the list once its last day has passed, and isn't short of hands" {
  play(() => {
    House { olga, ann, .. } = free_on_weeknights()
    id = ann.list(wardrobe(120, 3))
    wait_until(:wed, "23:59")
    expect stage(ann, id) is :waiting(it) and it.obstacle is :outside_limits
    wait_until(:thu, "00:00")
    tab = ann.client.open_tab("/")
    expect tab.texts(css("#too-late .obstacle")) == ["Its last day has passed."]
    expect not tab.has_text(css("main"), "Short of hands")
    tab.click("Wardrobe")
    expect tab.texts(css("#status")) == ["Out of time Its last day has passed."]
    expect tab.is_visible("Edit") and tab.is_visible("Remove")

    olga.set_zone("America/New_York")  // where it's still Wednesday
    expect stage(ann, id) is :waiting(it) and it.obstacle is :outside_limits
  })
}

test "a job's card and screen give its dates and hours in words" {
  plain = Details { title: "A job" }
  examples = [
    (tip(), "Saturdays and Sundays · Between 10:00 AM and 4:00 PM"),
    (wardrobe(60, 4), "From Wed, Mar 3 to Thu, Mar 4"),
    (wardrobe(60, 3), "Only on Wed, Mar 3"),
    (Details { ..plain, dates: Dates { first: march(5) } }, "On or after Fri, Mar 5"),
    (
      Details { ..plain, dates: Dates { last: Date.of(9999, 12, 31) } },
      "On or before Fri, Dec 31, 9999",
    ),
    (Details { ..plain, hours: Hours { days: [:friday, :monday] } }, "Mondays and Fridays"),
    (Details { ..plain, hours: hours("23:00", "00:00") }, "Between 11:00 PM and midnight"),
  ]

  play(() => {
    ann = move_in_to_london().ann
    _ = ann.list(plain)
    tab = ann.client.open_tab("/")
    for (details, words) in examples {
      tab.visit("/jobs/{ann.list(details)}")
      expect tab.texts(css(".limits")) == [words]
    }

    tab.visit("/")
    expect tab.texts(css(".limits")) == examples.map(it => Text(it.1))
  })
}

test "limits say that they're in UTC until the household has a zone" {
  play(() => {
    ann = resident("Ann")
    _ = ann.list(wardrobe(60, 3))
    expect ann.client.open_tab("/").texts(css(".limits")) == ["Only on Wed, Mar 3 · UTC"]
  })
}

test "dates and hours are folded away until they're wanted, and can be set and cleared" {
  play(() => {
    ann = move_in_to_london().ann
    tab = ann.client.open_tab("/jobs/new")
    expect not tab.is_visible("First day")
    tab.type("What needs doing?", "Tip")
    tab.click("Limit when it can be done")
    fields = [("First day", "2027-03-03"), ("From", "10:00"), ("Until", "16:00")]
    for (label, text) in fields { tab.type(label, text) }
    for day in ["Saturday", "Sunday"] { tab.click(day) }
    tab.reload()
    expect tab.is_visible("First day")
    tab.click("List the job")
    expect ann.client.send(Server.board.cards())[0].details
      == Details { ..tip(30), dates: Dates { first: march(3) } }

    tab.click("Edit")
    for (label, _) in fields { tab.type(label, "") }
    for day in ["Saturday", "Sunday"] { tab.click(day) }
    tab.click("Save")
    expect ann.client.send(Server.board.cards())[0].details == Details { title: "Tip" }
  })
}

test "dates or hours that could never hold the job are refused, and say why" {
  backward = "“Until” has to be later than “From”, or midnight."
  (fields, refusal) = each(
    (
      [("First day", "2027-03-05"), ("Last day", "2027-03-04")],
      "The last day can't be before the first.",
    ),
    ([("From", "22:00"), ("Until", "02:00")], backward),
    ([("From", "10:00"), ("Until", "10:00")], backward),
    ([("From", "10:00"), ("Until", "10:59")], "Those hours are shorter than the job."),
  )

  play(() => {
    (ann, room) = (move_in_to_london().ann, Details { title: "Room", minutes: 60 })
    id = ann.list(room)
    tab = ann.client.open_tab("/jobs/{id}/edit")
    tab.click("Limit when it can be done")
    for (label, text) in fields { tab.type(label, text) }
    tab.click("Save")
    expect tab.is_visible(refusal)
    expect ann.client.send(Server.jobs.to_edit(id)) == room

    for (label, _) in fields { tab.type(label, "") }
    tab.type("From", "23:00")
    tab.type("Until", "00:00")
    tab.click("Save")
    expect ann.client.send(Server.jobs.to_edit(id)).hours == hours("23:00", "00:00")
  })
}
