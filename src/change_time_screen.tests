import test_tabs { BrowserTab, css, open_blank_tab }
import server/scenarios { checkpoint, wait }
import ../share/job { Details }
import ./board
import ./crews
import ./free_times
import ./helpers/accounts { sign_in_by_form }
import ./helpers/bookings { as_confirmed, book, stage }
import ./helpers/house { House, move_in, Resident }
import ./helpers/inbox { inboxes }
import ./helpers/my_times { blocks }
import ./helpers/setups { confirm_mattress, confirm_sofa, Meanwhile }
import ./helpers/times { during, utc, wait_until }
import ./main { play }

with scenarios, test_tabs

fn open_form(organizer: Resident, id: Str) -> BrowserTab {
  tab = organizer.client.open_tab("/jobs/{id}")
  tab.click("Change the time")
  tab
}

fn fields(tab: BrowserTab) -> Text { "{tab.value("Day")} {tab.value("Start")}" }

fn send(tab: BrowserTab, day: Str, start: Str) {
  tab.type("Day", day)
  tab.type("Start", start)
  tab.click("Save the new time")
}

test "the organizer changes a time, and every screen shows the new one" {
  play(() => {
    (House { olga, ann, bo, .. }, id) = confirm_sofa()
    (board, calendar) = (ann.client.open_tab("/"), bo.client.open_tab("/times"))
    tab = open_form(olga, id)
    expect fields(tab) == "2027-03-02 18:00"
    expect tab.texts(css("#present")) == ["Confirmed for Tomorrow, 6:00 PM – 7:00 PM"]
    tab.type("Start", "18:30")
    tab.click("Save the new time")
    wait(5s)
    when = "Tomorrow, 6:30 PM – 7:30 PM"
    expect tab.address() == "/jobs/{id}" and tab.texts(css("#status h2")) == [when]
    expect tab.texts(css("#status .name")) == ["Ann", "Bo"]
    expect board.texts(css("#confirmed .when")) == [when]
    expect blocks(calendar, "booked") == ["tue 18.5 to 19.5"]

    // It starts afresh from the job's time, whether it was last saved or cancelled.
    for _ in 0..2 {
      tab.click("Change the time")
      expect fields(tab) == "2027-03-02 18:30"
      tab.type("Start", "20:00")
      tab.click("Cancel")
      expect tab.texts(css("#status h2")) == [when]
    }
  })
}

test "a new time that's refused says why, and the form keeps what was typed" {
  play(() => {
    (home, id) = confirm_sofa()
    _ = confirm_mattress(home)
    tab = open_form(home.olga, id)
    for (day, start, reason) in [
      ("2027-03-02", "19:01", "Bo is confirmed for “Mattress” then."),
      ("1900-01-01", "18:00", "That time has already passed."),
      ("9999-12-31", "23:59", "Choose a time within the next year."),
    ] {
      send(tab, day, start)
      expect tab.texts(css(".form-error")) == [reason] and fields(tab) == "{day} {start}"
    }

    send(tab, "2027-03-02", "19:00")
    expect tab.texts(css("#status h2")) == ["Tomorrow, 7:00 PM – 8:00 PM"]
  })
}

test "a new time is refused and stays in its form if the job has changed, even unknown to the page" {
  (meanwhile, has_heard) = (each(Meanwhile.all), each(true, false))
  play(() => {
    (home, id) = confirm_sofa()
    tab = open_form(home.olga, id)
    tab.type("Day", "2027-03-06")
    tab.type("Start", "10:00")
    if not has_heard { tab.set_network(:offline) }
    reason = meanwhile.happen(home, id)
    wait(5s)
    tab.set_network(:ok)
    tab.click("Save the new time")
    expect tab.texts(css(".form-error")) == [reason] and fields(tab) == "2027-03-06 10:00"

    if meanwhile is :moved {
      expect tab.texts(css("#present")) == ["Confirmed for Tomorrow, 8:00 PM – 9:00 PM"]
      tab.click("Save the new time")
      expect tab.texts(css("#status h2")) == ["Sat, Mar 6, 10:00 AM – 11:00 AM"]
    } else {
      expect tab.texts(css("#present")) == ["This job's time can't be changed now."]
      expect home.ann.client.send(Server.board.cards()).all(it => it.stage is not :confirmed(_))
    }
  })
}

test "“Change the time” is offered only to organizers, and only until the job's time has ended" {
  play(() => {
    (House { olga, ann, .. }, id) = confirm_sofa()
    tab = ann.client.open_tab("/jobs/{id}")
    expect tab.is_visible("Drop out") and not tab.is_visible("Change the time")
    tab.visit("/jobs/{id}/time")
    expect tab.count(css("form")) == 0
    tab.close()

    wait_until(:tue, "18:59")
    (job, form) = (olga.client.open_tab("/jobs/{id}"), open_form(olga, id))
    expect job.is_visible("Change the time")
    wait(70s)
    expect not job.is_visible("Change the time")
    send(form, "2027-03-02", "19:30")
    expect form.texts(css(".form-error")) == ["This job's time has ended, so it can't be changed."]
    expect fields(form) == "2027-03-02 19:30"
    job.visit("/jobs/{id}/time")
    expect job.texts(css("h1")) == ["This job's time can't be changed now."]
  })
}

test "a start is read in the household's zone, as a free time is when the clocks change" {
  (day, start, in_utc) = each(
    ("2027-03-28", "09:00", "03-28T08:00"),
    ("2027-03-28", "01:30", "03-28T01:00"),  // 1:00 becomes 2:00.
    ("2027-10-31", "01:30", "10-31T00:30"),  // 2:00 becomes 1:00.
  )

  play(() => {
    (House { olga, ann, bo, .. }, id) = confirm_sofa()
    sundays = [during("03-28T00:00", "03-28T23:00"), during("10-30T23:00", "11-01T00:00")]
    for person in [ann, bo] { person.client.send(Server.free_times.offer(sundays)) }
    tab = open_blank_tab()
    tab.set_time_zone("America/New_York")
    tab.visit("/jobs/{id}/time")
    sign_in_by_form(tab, "admin", "a-password")
    expect fields(tab) == "2027-03-02 18:00"
    send(tab, day, start)
    expect as_confirmed(olga, id).value.booking.span.start == utc(in_utc)
  })
}

test "sending the form with the job's own time changes nothing, even in a repeated hour" {
  play(() => {
    (House { olga, ann, bo, .. }, id) = confirm_sofa()
    if each(true, false) {
      night = during("10-31T00:00", "10-31T03:00")
      for person in [ann, bo] { person.client.send(Server.free_times.offer([night])) }
      olga.client.send(Server.crews.change_time(as_confirmed(olga, id), utc("10-31T01:30")))
      wait(1m)
    }

    (since, saved, tab) = (checkpoint(), stage(olga, id), open_form(olga, id))
    tab.click("Save the new time")
    expect tab.address() == "/jobs/{id}" and stage(olga, id) == saved
    expect inboxes(since).mails == []
  })
}

test "a crew's buttons look like buttons, and they and the form for a new time fit on a phone" {
  play(() => {
    House { olga, ann, .. } = move_in()
    for person in [olga, ann] { person.offer(:tue, "18:00", "21:00") }
    tab = olga.client.open_tab("/jobs/{book(olga, Details { title: "Sofa" }).value.job_id}")
    tab.resize(320, 700)
    expect tab.count(css("#status .ghost")) == 0
    (card, buttons) =
      (tab.bounding_box(css("#status")), tab.bounding_boxes(css("#status :is(.button, button)")))
    expect buttons.size == 4
    for at, button in buttons {
      expect card.x < button.x and button.x + button.width < card.x + card.width
      expect not buttons[..at].any(other => other.overlaps(button))
    }

    tab.click("Change the time")
    expect not tab.overflows_horizontally(css("form"))
      and not tab.overflows_horizontally(css("html"))
  })
}
