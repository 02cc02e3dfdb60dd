import test_tabs { css }
import server/scenarios { becomes_true, kill, start, wait }
import ../share/job { Details }
import ./board
import ./helpers/bookings { book }
import ./helpers/house { House, move_in }
import ./helpers/times { between, wait_until }
import ./history
import ./main { play }
import ./people

with scenarios, test_tabs

const sofa = Details { title: "Sofa", minutes: 60 }

// Ann and Bo are free on Tuesday from 10:00 to 12:00.
fn two_are_free() -> House {
  people = move_in()
  for person in [people.ann, people.bo] { person.offer(:tue, "10:00", "12:00") }
  people
}

test "a job goes from suggested to confirmed to done, on everyone's screens" {
  play(() => {
    House { olga, ann, bo, cy } = two_are_free()
    _ = ann.list(sofa)
    (organizer, member, bystander) =
      (olga.client.open_tab("/"), bo.client.open_tab("/"), cy.client.open_tab("/"))
    expect member.count(css("article button")) == 0
    expect bystander.is_visible("say when you're free") and member.count(css(".alert")) == 0
    organizer.click("Confirm: Sofa")
    wait(2s)
    expect member.is_visible("You're confirmed for 1 job.")
    expect member.texts(css("article button")) == ["Mark done", "Drop out"]
    expect organizer.texts(css("article button")) == ["Call off"]
    expect bystander.count(css("article button")) == 0
    expect bystander.is_visible("You aren't confirmed for any jobs.")

    member.click("Mark done: Sofa")
    member.click("Yes, it's done")
    expect becomes_true(2s, () => bystander.is_visible("Nothing needs doing"))
  })
}

test "suggestions are listed soonest first, with their times, crews and overlaps" {
  play(() => {
    House { ann, cy, .. } = two_are_free()
    cy.offer(:tue, "11:15", "12:00")
    _ = ann.list(Details { title: "Piano", minutes: 45, crew_size: 3, required: [cy.id] })
    _ = ann.list(sofa)
    _ = ann.list(Details { title: "Rug", minutes: 75 })
    tab = ann.client.open_tab("/")
    expect tab.texts(css("#suggested h2")) == ["Ready for an organizer 3"]
    expect tab.texts(css("h3")) == ["Sofa", "Rug", "Piano"]
    expect tab.texts(css(".tile b")) == ["2", "2", "2"]
    expect tab.texts(css(".needs"))
      == ["1 h · 2 people", "1 h 15 min · 2 people", "45 min · 3 people · needs Cy"]
    expect tab.texts(css(".when")) == [
      "Tomorrow, 10:00 AM – 11:00 AM",
      "Tomorrow, 10:00 AM – 11:15 AM",
      "Tomorrow, 11:15 AM – 12:00 PM",
    ]
    expect tab.texts(css(".crew .name")) == ["Ann", "Bo", "Ann", "Bo", "Cy", "Ann", "Bo"]
    expect tab.texts(css("article small"))
      == ["Rug", "Sofa"].map(it => "Overlaps with “{it}”, and wants some of the same people.")
  })
}

test "a suggestion names up to three that it overlaps, and counts the rest" {
  (others, named) = each(
    ("B C", "“B” and “C”"),
    ("B C D", "“B”, “C”, and “D”"),
    ("B C D E", "“B”, “C”, “D”, and 1 more"),
    ("B C D E F", "“B”, “C”, “D”, and 2 more"),
  )

  play(() => {
    ann = two_are_free().ann
    _ = ann.list(sofa)
    for title in others.words() { _ = ann.list(Details { title }) }
    expect ann.client.open_tab("/").texts(css("article small"))[0]
      == "Overlaps with {named}, and wants some of the same people."
  })
}

test "each job that has no time says why" {
  play(() => {
    House { olga, ann, cy, .. } = two_are_free()
    olga.offer(:wed, "10:00", "11:00")
    _ = ann.list(Details { ..sofa, required: [cy.id] })
    _ = ann.list(Details { ..sofa, crew_size: 4 })
    _ = ann.list(Details { ..sofa, minutes: 90, required: [olga.id] })
    _ = ann.list(Details { ..sofa, minutes: 90, crew_size: 3 })
    _ = ann.list(Details { ..sofa, minutes: 180 })
    _ = ann.list(Details { ..sofa, crew_size: 3 })
    olga.client.send(Server.people.move_out(cy.id))
    expect ann.client.open_tab("/").texts(css(".obstacle")) == [
      "It needs Cy, who has moved out.",
      "It takes 4 people, and the household has 3.",
      "It needs Olga, who doesn't have 1 h 30 min free yet.",
      "Only 2 people have 1 h 30 min free so far.",
      "Nobody has 3 h free yet.",
      "Enough people have 1 h free, but not at the same time.",
    ]
  })
}

test "someone who would complete a crew can offer that time with one press" {
  play(() => {
    House { ann, cy, .. } = two_are_free()
    _ = ann.list(Details { ..sofa, crew_size: 3 })
    expect ann.client.open_tab("/").count(css(".chance")) == 0
    tab = cy.client.open_tab("/")
    expect tab.is_visible("You could join Ann and Bo: Tomorrow, 10:00 AM – 11:00 AM")
    tab.click("I'm free then: Sofa")
    expect cy.free() == [between(:tue, "10:00", "11:00")]
    expect tab.texts(css("#suggested .name")) == ["Ann", "Bo", "Cy"]
  })
}

test "an organizer is told why if a withdrawal or another job overtakes their confirmation" {
  play(() => {
    House { olga, ann, bo, .. } = two_are_free()
    _ = ann.list(sofa)
    tab = olga.client.open_tab("/")
    tab.set_network(:late_request(1s))
    tab.click("Confirm: Sofa")
    message = if each(true, false) {
      bo.withdraw(:tue, "10:00", "10:30")
      "Bo is no longer free then."
    } else {
      _ = book(olga, Details { title: "Rug" })
      "Ann is now confirmed for “Rug” then."
    }

    expect becomes_true(5s, () => tab.is_visible(message))
    expect tab.texts(css("#suggested .when")) == ["Tomorrow, 10:30 AM – 11:30 AM"]
  })
}

test "a suggestion that changes as the organizer looks at it isn't confirmed unread" {
  play(() => {
    House { olga, ann, bo, .. } = two_are_free()
    _ = ann.list(sofa)
    tab = olga.client.open_tab("/")
    bo.withdraw(:tue, "10:00", "10:30")
    wait(2s)
    tab.click("Confirm: Sofa")
    expect tab.has_text(css("body"), "has changed since") and tab.count(css("#confirmed")) == 0
    tab.click("Confirm: Sofa")
    expect tab.texts(css("#confirmed .when")) == ["Tomorrow, 10:30 AM – 11:30 AM"]
  })
}

test "a confirmation lasts through a lost reply and a restart, and shows no error" {
  play(() => {
    House { olga, ann, .. } = two_are_free()
    _ = ann.list(sofa)
    tab = olga.client.open_tab("/")
    tab.set_network(:lost_reply(1))
    tab.click("Confirm: Sofa")
    kill()
    start([])
    expect becomes_true(20s, () => tab.is_visible("“Sofa” is confirmed."))
    expect tab.texts(css("#confirmed .name")) == ["Ann", "Bo"]
  })
}

test "a job that's called off, or dropped out of, says so and gets a new suggestion" {
  play(() => {
    House { olga, bo, .. } = two_are_free()
    _ = book(olga, sofa)
    organizer = olga.client.open_tab("/")
    organizer.click("Call off: Sofa")
    organizer.click("Call it off")
    expect organizer.is_visible("Olga called off the last crew (Tomorrow, 10:00 AM – 11:00 AM).")

    organizer.click("Confirm: Sofa")
    member = bo.client.open_tab("/")
    expect member.count(css("article small")) == 0
    member.click("Drop out: Sofa")
    member.click(css("dialog button", text: "Drop out"))
    expect member.is_visible("Bo dropped out of the last crew (Tomorrow, 10:00 AM – 11:00 AM).")
    expect member.texts(css("#suggested .when")) == ["Tomorrow, 11:00 AM – 12:00 PM"]
  })
}

test "once a job's time has passed, its crew is asked whether it happened" {
  play(() => {
    House { olga, bo, .. } = two_are_free()
    _ = book(olga, sofa)
    wait(25h)
    tab = bo.client.open_tab("/")
    expect tab.is_visible("Happening now")
    wait(1h)
    expect becomes_true(5s, () => tab.is_visible("Did it happen?"))
    tab.click("It didn't happen: Sofa")
    tab.click(css("dialog button", text: "It didn't happen"))
    expect tab.is_visible("The last try didn't happen (Today, 10:00 AM – 11:00 AM).")
  })
}

test "saying that a job didn't happen asks first, and only accepting loses its minutes" {
  play(() => {
    House { olga, ann, bo, .. } = move_in()
    olga.set_zone("Europe/London")
    for person in [ann, bo] { person.offer(:mon, "10:00", "10:30") }
    _ = book(olga, Details { title: "Rug" })
    wait_until(:mon, "11:00")
    tab = ann.client.open_tab("/")
    tab.click("It didn't happen: Rug")
    expect tab.is_visible("Say that “Rug” didn't happen?")
    expect tab.is_visible("The job goes back on the list, and nobody gets the minutes.")
    tab.click("Cancel")
    expect tab.texts(css("#confirmed h3")) == ["Rug"]

    did_happen = each(false, true)
    if did_happen {
      tab.click("Mark done: Rug")
      tab.click("Yes, it's done")
    } else {
      tab.click("It didn't happen: Rug")
      tab.click(css("dialog button", text: "It didn't happen"))
      expect tab.texts(css("#waiting h3")) == ["Rug"]
    }

    standings = ann.client.send(Server.history.standings())
    expect standings.map(it => it.minutes_done + it.minutes_booked)
      == if did_happen { [0, 0, 30, 30] } else { [0, 0, 0, 0] }
  })
}

test "calling off a crew says that nobody gets the minutes, once its time has ended" {
  (clock, outcome) =
    each(("10:59", "everyone keeps their free times"), ("11:00", "nobody gets the minutes"))
  play(() => {
    olga = two_are_free().olga
    _ = book(olga, sofa)
    wait_until(:tue, clock)
    tab = olga.client.open_tab("/")
    tab.click("Call off: Sofa")
    expect tab.is_visible("The job goes back on the list, and {outcome}.")
  })
}

test "before, during and after a job, each button that ends its crew asks, and can be cancelled" {
  play(() => {
    House { olga, ann, .. } = move_in()
    for person in [olga, ann] { person.offer(:mon, "10:00", "12:00") }
    id = book(olga, sofa).value.job_id
    for clock in ["09:30", "10:30", "11:30"] {
      wait_until(:mon, clock)
      saved = (olga.client.send(Server.board.cards()), olga.free())
      for (address, card) in [("/", "article"), ("/jobs/{id}", "#status")] {
        tab = olga.client.open_tab(address)
        labels = tab.texts(css("{card} button"))
        expect labels.size == 3
        for label in labels {
          tab.click(css("{card} button", text: label))
          expect tab.count(css("dialog")) == 1
          tab.click("Cancel")
          expect (olga.client.send(Server.board.cards()), olga.free()) == saved
        }

        tab.close()
      }
    }
  })
}
