import calls { Edit, Seen }
import tasks
import test_tabs { BrowserTab, css }
import server/scenarios { becomes_true }
import ../share/job { Details }
import ../share/limits { Dates }
import ./crews
import ./helpers/bookings { booking, confirm, proposal, stage }
import ./helpers/house { House, move_in_to_london }
import ./helpers/setups { Chain, hour_long, list_chain }
import ./helpers/times { march, wait_until }
import ./jobs { Listing }
import ./main { play }

with scenarios, test_tabs

const circular = "A job can't come after itself, or after a job that has to follow it."

test "a job can't come after itself, even through others, unless one of those has left the list" {
  play(() => {
    Chain { people, room, carpet, bed } = list_chain()
    ann = people.ann
    saved = ann.client.send(Server.jobs.to_edit(room))
    for id in [room, carpet, bed] {
      expect ann.update(room, saved, Details { ..saved, after: [id] }) fails e
        and e.message == circular
      expect ann.client.send(Server.jobs.to_edit(room)) == saved
    }

    listing = Listing { id: carpet, details: hour_long("Carpet", [room]) }
    ann.client.send(Server.jobs.remove(Seen.of(listing)))
    ann.update(room, saved, Details { ..saved, after: [bed] })
  })
}

test "of two edits that would make a circle between them, exactly one is saved" {
  play(() => {
    House { olga, ann, .. } = move_in_to_london()
    (editors, plain) = ([olga, ann], hour_long("A job"))
    ids = [ann.list(plain), ann.list(plain)]
    simulate(only: [], () => {
      refusals = tasks.map_index(2, i => {
        change = Edit.of(plain, Details { ..plain, after: [ids[1 - i]] })
        editors[i].refusal(Server.jobs.update(ids[i], change))
      })

      expect refusals.filter_map(it => it) == [circular]
    })
  })
}

test "a job comes after up to five others, and one that has left the list doesn't count" {
  play(() => {
    (ann, plain) = (move_in_to_london().ann, hour_long("A job"))
    six = List.filled_by(6, _ => ann.list(plain))
    (after_five, after_six) = (hour_long("Last", six[..5]), hour_long("Last", six))
    too_many = "A job can come after up to 5 others."
    expect ann.list(after_six) fails e and e.message == too_many
    id = ann.list(after_five)
    expect ann.update(id, after_five, after_six) fails e and e.message == too_many

    ann.client.send(Server.jobs.remove(Seen.of(Listing { id: six[0], details: plain })))
    ann.update(id, after_five, after_six)
    expect ann.client.send(Server.jobs.to_edit(id)).after == six[1..]
  })
}

// ## Suggesting and confirming

test "each job of a chain is suggested once the one before it is confirmed, from when that ends" {
  play(() => {
    Chain { people, room, carpet, bed } = list_chain()
    House { olga, ann, bo, cy } = people
    expect stage(ann, room) == :suggested(booking(:sat, "10:00", "11:00", [ann, bo]))
    tab = olga.client.open_tab("/")
    expect tab.texts(css("#suggested h3")) == ["Room"]
    expect tab.texts(css("#next-in-line .obstacle"))
      == ["It's waiting for “Room”.", "It's waiting for “Carpet”."]
    expect tab.texts(css(".limits")) == ["After “Room”", "After “Carpet”"]
    expect not tab.has_text(css("main"), "Short of hands") and tab.count(css(".chance")) == 0

    _ = confirm(olga, room)
    expect stage(ann, carpet) == :suggested(booking(:sat, "11:00", "12:00", [olga, cy]))
    too_soon = proposal(olga, carpet, booking(:sat, "10:59", "11:59", [olga, cy]))
    expect olga.refusal(Server.crews.confirm(too_soon))
      == "This job comes after “Room”, which won't have ended by then."
    _ = confirm(olga, carpet)
    expect stage(ann, bed) == :suggested(booking(:sat, "12:00", "13:00", [olga, ann]))
  })
}

test "a stale confirmation is refused if the job before has lost its crew" {
  play(() => {
    Chain { people, room, .. } = list_chain()
    seen = confirm(people.olga, room)
    tab = people.olga.client.open_tab("/")
    tab.set_network(:late_request(1s))
    tab.click("Confirm: Carpet")
    people.ann.client.send(Server.crews.drop_out(seen))
    refusal = "This job comes after “Room”, which has no confirmed crew."
    expect becomes_true(5s, () => tab.is_visible(refusal))
    expect tab.count(css("#confirmed")) == 0
  })
}

test "a job that's done early, or removed, holds nothing up" {
  play(() => {
    Chain { people, room, carpet, .. } = list_chain()
    House { olga, ann, cy, .. } = people
    seen = confirm(olga, room)
    if each(true, false) {
      ann.client.send(Server.crews.mark_done(seen))
    } else {
      olga.client.send(Server.crews.call_off(seen))
      ann.client.send(Server.jobs.remove(Seen.of(Listing {
        id: room,
        details: seen.value.details,
      })))
    }

    expect stage(ann, carpet) == :suggested(booking(:sat, "09:00", "10:00", [olga, cy]))
    expect ann.client.open_tab("/jobs/{carpet}").count(css(".limits")) == 0
    _ = confirm(olga, carpet)
  })
}

test "a job with no time gives the first reason that applies" {
  play(() => {
    Chain { people, room, carpet, .. } = list_chain()
    House { olga, ann, .. } = people
    paint = Details {
      title: "Paint",
      minutes: 121,
      dates: Dates { last: march(6) },
      after: [room, carpet],
    }

    tab = olga.client.open_tab("/jobs/{ann.list(paint)}")
    expect status(tab) == "Waiting for other jobs It's waiting for “Room” and “Carpet”."
    _ = confirm(olga, room)
    expect status(tab) == "Waiting for other jobs It's waiting for “Carpet”."
    seen = confirm(olga, carpet)
    expect status(tab).starts_with("Short of hands A crew is free, but only outside its limits.")

    olga.client.send(Server.crews.call_off(seen))
    address = tab.address()
    tab.close()
    wait_until(:sun, "00:00")
    expect status(olga.client.open_tab(address)) == "Out of time Its last day has passed."
  })
}

fn status(tab: BrowserTab) -> Text {
  tab.reload()
  tab.texts(css("#status"))[0]
}

// ## The form

fn pick(tab: BrowserTab, title: Str) {
  tab.type("Comes after", title)
  tab.click(css("[role=option]", text: title))
}

test "the jobs that one comes after are picked in its form, and one that leaves the list goes" {
  play(() => {
    Chain { people, room, carpet, bed } = list_chain()
    ann = people.ann
    tab = ann.client.open_tab("/jobs/new")
    tab.type("What needs doing?", "Lamp")
    tab.click("Limit when it can be done")
    for title in ["Room", "Carpet", "Bed"] { pick(tab, title) }
    tab.click("List the job")
    expect tab.texts(css(".limits")) == ["After “Room”, “Carpet”, and “Bed”"]

    tab.click("Edit")
    expect tab.is_visible("Comes after") and tab.count(css(".chip")) == 3
    listing = Listing { id: bed, details: hour_long("Bed", [carpet]) }
    ann.client.send(Server.jobs.remove(Seen.of(listing)))
    expect becomes_true(5s, () => tab.count(css(".chip")) == 2)
    is_changed = each(true, false)
    if is_changed { tab.press_in("Comes after", "backspace") }
    tab.click("Save")
    id = tab.address().strip_prefix("/jobs/") else panic("it isn't a job's screen")
    expect ann.client.send(Server.jobs.to_edit(id)).after
      == if is_changed { [room] } else { [room, carpet] }
  })
}

test "a job's form doesn't offer the job itself, and says why a circle is refused" {
  play(() => {
    Chain { people, room, .. } = list_chain()
    tab = people.ann.client.open_tab("/jobs/{room}/edit")
    tab.click("Limit when it can be done")
    tab.click("Comes after")
    expect tab.texts(css("[role=option]")) == ["Carpet", "Bed"]
    pick(tab, "Bed")
    tab.click("Save")
    expect tab.is_visible(circular)
  })
}

test "on a phone, a job can be listed without scrolling, and a long title that it waits for wraps" {
  play(() => {
    ann = move_in_to_london().ann
    tab = ann.client.open_tab("/jobs/new")
    tab.resize(390, 800)
    button = tab.bounding_box("List the job")
    expect button.y + button.height <= tab.bounding_box(css("nav")).y

    id = ann.list(hour_long("Bed", [ann.list(hour_long("W".repeat(80)))]))
    for address in ["/", "/jobs/{id}", "/jobs/{id}/edit"] {
      tab.visit(address)
      expect not tab.overflows_horizontally(css("html"))
    }
  })
}
