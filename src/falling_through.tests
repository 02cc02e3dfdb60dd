import tasks
import test_tabs { BrowserTab, css }
import server/scenarios { checkpoint, wait }
import ../share/job { Details }
import ./board
import ./crews
import ./helpers/bookings { as_confirmed, book, booking, confirm, proposal, stage }
import ./helpers/house { House, Resident }
import ./helpers/inbox { Inboxes, inboxes }
import ./helpers/setups { Chain, confirm_sofa, hour_long, list_chain }
import ./helpers/times { between, wait_until }
import ./main { play }
import ./people

with scenarios, test_tabs

// On Saturday, Ann and Bo do the room at 10:00, Olga and Cy the carpet at 11:00, and Olga and Ann
// the bed at 12:00. Their emails have arrived.
fn confirm_chain() -> Chain {
  chain = list_chain()
  for id in [chain.room, chain.carpet, chain.bed] { _ = confirm(chain.people.olga, id) }
  wait(1m)
  chain
}

fn with_crews(viewer: Resident) -> List<Text> {
  cards = viewer.client.send(Server.board.cards())
  cards.filter(it => it.stage is :confirmed(_)).map(it => Text(it.details.title))
}

// The jobs that Olga, Ann, Bo and Cy have each had a call-off for.
fn titles_called_off(had: Inboxes) -> List<Text> {
  ["admin", "ann", "bo", "cy"].map(reader => {
    titles = had.subjects(reader).map(subject => {
      Text(subject.strip_prefix("Called off: “")?.cut_text("”").0 else panic("it's no call-off"))
    })

    titles.sorted().join(" ")
  })
}

fn question(tab: BrowserTab) -> Text { tab.texts(css("dialog p"))[0] }

const both_go = " “Carpet” and “Bed” have to come afterward, so their crews are called off too."

fn accept(tab: BrowserTab, label: Str) { tab.click(css("dialog button", text: label)) }

test "a drop-out calls off the chain, and those crews are told and keep their free times" {
  play(() => {
    chain = confirm_chain()
    House { olga, ann, bo, cy } = chain.people
    (since, tab) = (checkpoint(), bo.client.open_tab("/"))
    tab.click("Drop out: Room")
    expect question(tab).ends_with(both_go)
    accept(tab, "Drop out")
    expect with_crews(ann) == []
    expect titles_called_off(inboxes(since)) == ["Bed Carpet", "Bed Room", "", "Carpet"]
    expect [olga, ann, bo, cy].flat_map(it => it.free())
      == ["09:00", "10:00", "11:00", "09:00"].map(from => between(:sat, from, "14:00"))
    expect stage(ann, chain.room) == :suggested(booking(:sat, "11:00", "12:00", [ann, bo]))
    expect tab.texts(css("#next-in-line small"))
      == [("11:00 AM – 12:00 PM", "Room"), ("12:00 PM – 1:00 PM", "Carpet")].map(
        ((when, title)) => {
          "The last crew (Sat, Mar 6, {when}) was called off: it was waiting on “{title}”, which lost its own."
        }
      )
  })
}

test "a move out or a call-off takes the chain with it, and whoever made it isn't emailed" {
  play(() => {
    House { olga, ann, .. } = confirm_chain().people
    (since, tab) = (checkpoint(), olga.client.open_tab("/"))
    if each(true, false) {
      tab.visit("/people")
      tab.click("Change Bo")
      tab.click("Move out…")
      expect question(tab).ends_with(both_go)
      accept(tab, "Move out")
      expect titles_called_off(inboxes(since)) == ["", "Bed Room", "", "Carpet"]
    } else {
      tab.click("Call off: Room")
      expect question(tab).ends_with(both_go)
      accept(tab, "Call it off")
      expect titles_called_off(inboxes(since)) == ["", "Bed Room", "Room", "Carpet"]
    }

    expect with_crews(ann) == []
  })
}

test "a chain of call-offs stops at a job whose time has ended, which can still be marked done" {
  (clock, has_ended) = each(("11:30", false), ("11:59", false), ("12:00", true), ("12:10", true))
  play(() => {
    chain = confirm_chain()
    House { ann, cy, .. } = chain.people
    wait_until(:sat, clock)
    tab = ann.client.open_tab("/")
    tab.click("It didn't happen: Room")
    expect question(tab).ends_with(if has_ended { "nobody gets the minutes." } else { both_go })
    accept(tab, "It didn't happen")
    expect with_crews(ann) == if has_ended { ["Carpet", "Bed"] } else { [] }
    if has_ended {
      cy.client.send(Server.crews.mark_done(as_confirmed(cy, chain.carpet)))
    }
  })
}

test "a chain of call-offs stops at a job that's done out of turn, and never runs backward" {
  play(() => {
    chain = confirm_chain()
    olga = chain.people.olga
    if each(true, false) {
      olga.client.send(Server.crews.mark_done(as_confirmed(olga, chain.carpet)))
      olga.client.send(Server.crews.call_off(as_confirmed(olga, chain.room)))
      expect with_crews(olga) == ["Bed"]
    } else {
      olga.client.send(Server.crews.call_off(as_confirmed(olga, chain.bed)))
      expect with_crews(olga) == ["Room", "Carpet"]
    }
  })
}

test "a crew that's called off for several reasons is told once" {
  play(() => {
    chain = confirm_chain()
    olga = chain.people.olga
    _ = confirm(olga, olga.list(hour_long("Lamp", [chain.room, chain.bed])))
    wait(1m)
    (since, tab) = (checkpoint(), olga.client.open_tab("/people"))
    tab.click("Change Ann")
    tab.click("Move out…")
    accept(tab, "Move out")
    expect titles_called_off(inboxes(since)) == ["", "", "Lamp Room", "Carpet Lamp"]
  })
}

test "no crew is called off if a job that the question didn't name has been confirmed meanwhile" {
  (address, presses, answer) = each(
    ("/", "Drop out: Carpet", "Drop out"),
    ("/", "Call off: Carpet", "Call it off"),
    ("/people", "Change Cy|Move out…", "Move out"),
  )

  play(() => {
    chain = list_chain()
    olga = chain.people.olga
    for id in [chain.room, chain.carpet] { _ = confirm(olga, id) }
    tab = olga.client.open_tab(address)
    for label in presses.split('|') { tab.click(label) }
    expect not question(tab).contains("Bed")
    _ = confirm(olga, chain.bed)
    wait(5s)
    accept(tab, answer)
    expect tab.is_visible("“Bed” would now lose its crew too, so nothing has changed. Try again.")
    expect with_crews(chain.people.cy) == ["Room", "Carpet", "Bed"]

    for label in presses.split('|') { tab.click(label) }
    expect question(tab).ends_with(" “Bed” has to come afterward, so its crew is called off too.")
    accept(tab, answer)
    expect with_crews(olga) == ["Room"]
  })
}

test "a confirmation that races a drop-out never leaves its job without the one before" {
  play(() => {
    chain = list_chain()
    House { olga, bo, cy, .. } = chain.people
    dropping = Server.crews.drop_out(confirm(olga, chain.room), [chain.carpet])
    carpet = proposal(olga, chain.carpet, booking(:sat, "11:00", "12:00", [olga, cy]))
    racing = [(bo, dropping), (olga, Server.crews.confirm(carpet))]
    simulate(only: [], () => {
      refusals = tasks.map_index(2, i => racing[i].0.refusal(racing[i].1))
      expect refusals[0] is none and with_crews(olga) == []
    })
  })
}

test "a crash or a failing disk calls off the whole chain or none of it" {
  set_time_limit(2m)
  play(() => {
    chain = confirm_chain()
    bo = chain.people.bo
    dropping = Server.crews.drop_out(as_confirmed(bo, chain.room), [chain.carpet, chain.bed])
    simulate(() => { _ = bo.refusal(dropping) })
    wait(1m)
    has_dropped_out = bo.free() == [between(:sat, "11:00", "14:00")]
    expect with_crews(bo) == if has_dropped_out { [] } else { ["Room", "Carpet", "Bed"] }
  })
}

// ## What a job says of its last crew

test "a job names the one that it was waiting on by the title that that had then" {
  play(() => {
    (House { olga, cy, .. }, id) = confirm_sofa()
    for person in [olga, cy] { person.offer(:tue, "19:00", "21:00") }
    (sofa, rug) = (as_confirmed(olga, id), book(olga, hour_long("Rug", [id])).value)
    expect rug.booking == booking(:tue, "19:00", "20:00", [olga, cy])
    olga.client.send(Server.crews.call_off(sofa, [rug.job_id]))
    olga.update(id, sofa.value.details, Details { ..sofa.value.details, title: "Couch" })

    tab = olga.client.open_tab("/jobs/{rug.job_id}")
    expect tab.texts(css("#status h2")) == ["It's waiting for “Couch”."]
    expect tab.texts(css("#status small")) == [
      "The last crew (Tomorrow, 7:00 PM – 8:00 PM) was called off: "
        + "it was waiting on “Sofa”, which lost its own.",
    ]
  })
}

test "a later job says that someone has moved out, if they were in its crew too" {
  play(() => {
    (House { olga, bo, .. }, id) = confirm_sofa()
    rug = book(olga, hour_long("Rug", [id])).value.job_id
    olga.client.send(Server.people.move_out(bo.id, [rug]))
    expect olga.client.open_tab("/jobs/{rug}").texts(css("#status small"))
      == ["Bo was in the last crew (Tomorrow, 7:00 PM – 8:00 PM), and has moved out."]
  })
}
