// How pages and emails give a time that the clocks change during. A form's own tests have how it
// reads what's typed for such a night.
import test_tabs { css, open_blank_tab }
import time
import tzdata
import server/scenarios { checkpoint, wait }
import ../share/job { Booking, Details }
import ../share/span { minute_of, moment_of, Span }
import ./crews
import ./free_times
import ./helpers/accounts { sign_in_by_form }
import ./helpers/bookings { as_confirmed, book }
import ./helpers/house { House, move_in, move_in_to_london }
import ./helpers/inbox { inboxes }
import ./helpers/my_times { type_in }
import ./helpers/setups { confirm_sofa }
import ./helpers/times { at, during, utc }
import ./household
import ./main { play }
import ./notice_words
import ./state { Household, State }

with scenarios, test_tabs

test "each end of a job that the clocks change during is labeled, and other jobs read as usual" {
  play(() => {
    (House { olga, ann, bo, .. }, id) = confirm_sofa()
    nights = [during("03-27T22:00", "03-28T06:00"), during("10-30T22:00", "10-31T06:00")]
    for person in [ann, bo] { person.client.send(Server.free_times.offer(nights)) }
    tab = olga.client.open_tab("/jobs/{id}")
    for (day, start, on_page, in_mail) in [
      ("03-28", "00:30", "Mar 28, 12:30 AM GMT – 2:30 AM BST", "28 March, 00:30 GMT to 02:30 BST"),
      ("10-31", "01:30", "Oct 31, 1:30 AM BST – 1:30 AM GMT", "31 October, 01:30 BST to 01:30 GMT"),
      ("10-31", "03:00", "Oct 31, 3:00 AM – 4:00 AM", "31 October, 03:00 to 04:00 GMT"),
    ] {
      since = checkpoint()
      tab.click("Change the time")
      tab.type("Day", "2027-{day}")
      tab.type("Start", start)
      tab.click("Save the new time")
      expect inboxes(since).subjects("ann") == ["New time: “Sofa” on Sunday {in_mail}"]
      expect tab.texts(css("#status h2")) == ["Sun, {on_page}"]
    }
  })
}

test "until the household has a zone, a job's ends are labeled with the device's offsets" {
  play(() => {
    House { olga, ann, bo, .. } = move_in()
    night = during("11-07T05:30", "11-07T06:30")
    for person in [ann, bo] { person.client.send(Server.free_times.offer([night])) }
    _ = book(olga, Details { title: "Sofa", minutes: 60 })
    tab = open_blank_tab()
    tab.set_time_zone("America/New_York")
    tab.visit("/")
    sign_in_by_form(tab, "ann", "a-password")
    expect tab.texts(css(".when")) == ["Sun, Nov 7, 1:30 AM UTC-04:00 – 1:30 AM UTC-05:00"]
  })
}

test "in “Who's free”, a job that the clocks change during is labeled, and a free time isn't" {
  play(() => {
    (House { olga, ann, bo, .. }, id) = confirm_sofa()
    night = during("03-28T00:00", "03-28T03:00")
    for person in [ann, bo] { person.client.send(Server.free_times.offer([night])) }
    olga.client.send(Server.crews.change_time(as_confirmed(olga, id), utc("03-28T00:30")))
    tab = olga.client.open_tab("/jobs/{id}")
    expect tab.name_of(css(`[aria-label="Ann's day"] .free`)) == "Free, 12:00 AM – 4:00 AM"
    expect tab.name_of(css(`[aria-label="Ann's day"] .booked`))
      == "Sofa, 12:30 AM GMT – 2:30 AM BST"
  })
}

test "on My free times, a free time that the clocks change during isn't labeled" {
  play(() => {
    tab = move_in_to_london().ann.client.open_tab("/times?week=3")
    type_in(tab, "2027-03-28", "00:00", "04:00")
    times = "12:00 AM – 4:00 AM"
    expect tab.is_visible("Added: Sun, Mar 28, {times}.")
    expect tab.texts(css("#my-times small")) == [times]
      and tab.texts(css(".surface .free")) == [times]
    expect tab.is_visible("Withdraw Sun, Mar 28, {times}")
  })
}

test "wherever a job's time is given, it names each day and each clock that the job runs into" {
  set_time_limit(3m)
  (zone, start) = each(
    ("Europe/London", "2027-03-09T10:00:00Z"),
    ("Europe/London", "2027-03-09T00:00:00Z"),
    ("Europe/London", "2027-03-27T23:00:00Z"),     // The next day has 23 hours.
    ("Europe/London", "2027-10-30T23:30:00Z"),     // This day has 25.
    ("Europe/London", "2027-10-31T01:00:00Z"),     // The clocks have just gone back.
    ("America/Santiago", "2027-04-04T01:00:00Z"),  // In two hours, midnight becomes 23:00.
    ("Asia/Tokyo", "2027-03-09T23:00:00Z"),        // It's 8:00 at home.
    ("America/New_York", "2028-01-01T03:00:00Z"),  // It's 22:00 on New Year's Eve.
  )

  (home, minutes) = (tzdata.load(zone) else panic("not a zone"), each(120, 121, 1440))
  from = time.parse(start) else panic("not a time")
  span = Span { start: minute_of(from), end: minute_of(from) + minutes }
  days = Set.of(List.filled_by(minutes, i => home.format("%Y-%m-%d", from + 1m * i)))
  (page_day, mail_day) = if days.size > 1 { ("%a, %b %-d, ", "%A %-d %B, ") } else { ("", "") }
  label = if home.format("%z", from) == home.format("%z", moment_of(span.end)) { "" } else { " %Z" }
  page_end = home.format("{page_day}%-I:%M %p{label}", moment_of(span.end))
  mail_end = home.format("{mail_day}%H:%M %Z", moment_of(span.end))
  on_page = "{home.format("%a, %b %-d, %-I:%M %p{label}", from)} – {page_end}"
  on_chart = "{home.format("{page_day}%-I:%M %p{label}", from)} – {page_end}"
  in_mail = "{home.format("%A %-d %B, %H:%M{label}", from)} to {mail_end}"

  play(() => {
    House { olga, ann, .. } = move_in()
    olga.set_zone(zone)
    for person in [olga, ann] { person.client.send(Server.free_times.offer([span])) }
    since = checkpoint()
    sofa = book(olga, Details { title: "Sofa", minutes })
    wait(20s)
    tab = ann.client.open_tab("/jobs/{sofa.value.job_id}")
    expect tab.texts(css("#status h2")) == [on_page]
    expect tab.name_of(css(`[aria-label="Ann's day"] .booked`)) == "Sofa, {on_chart}"

    olga.client.send(Server.crews.call_off(sofa))
    tab.visit("/")
    expect tab.texts(css(".when")) == [on_page]
    expect tab.is_visible("Olga called off the last crew ({on_page}).")
    ann.client.send(Server.free_times.withdraw([span]))
    wait(20s)
    expect tab.texts(css(".chance strong")) == [on_page]
    expect inboxes(since).subjects("ann")
      == ["You're helping with “Sofa” on {in_mail}", "Called off: “Sofa” on {in_mail}"]
  })
}

// A reader takes a time that has no label to go by the next one.
test "in any zone, a time near a change of the clocks can be read back exactly" {
  from = moment_of(at(:mon, "09:00"))
  for zone in tzdata.names() {
    db = State { household: Household { name: "Home", zone } }
    home = household.zone_of(db)
    first = home.next_change(from) else continue
    for change in [first, home.next_change(first) else first] {
      sides = [change - 1m, change]
      for (before, after) in [(60, 0), (30, 30), (1, 1), (0, 60), (61, -1), (720, 720)] {
        span = Span { start: minute_of(change) - before, end: minute_of(change) + after }
        told = notice_words.letter(db, "Sofa", Booking { span, crew: [] }, :called_off)
        when = told.words.subject.cut_text("” on ").1 else panic("it has no time")
        (start, some(end)) = when.cut_text(" to ") else panic("it has no end")
        end_label = end.cut_last(' ').1 else panic("its end has no label")
        start_label = start.cut(':').1?.cut(' ').1 else end_label
        for (words, label, minute) in [
          (start, start_label, span.start),
          (end, end_label, span.end),
        ] {
          meant = sides.map(it => home.offset_at(it)).filter(it => it.name == label)
          expect not meant.is_empty()
          expect meant.all(offset => words.contains(offset.format("%H:%M", moment_of(minute))))
        }
      }
    }
  }
}
