// How pages and emails give a time that ends on a later day, or after the clocks have changed.
import test_tabs { css }
import time
import tzdata
import server/scenarios { checkpoint, wait }
import ../share/job { Details }
import ../share/span { minute_of, moment_of, Span }
import ./crews
import ./free_times
import ./helpers/bookings { book }
import ./helpers/house { House, move_in }
import ./helpers/inbox { inboxes }
import ./helpers/times { at }
import ./main { play }

with scenarios, test_tabs

test "a job that runs past midnight names the next day, and one that ends at midnight doesn't" {
  (minutes, on_page, in_mail) =
    each((180, "Sun, Mar 7, 1:00 AM", "Sunday 7 March, 01:00"), (120, "12:00 AM", "00:00"))
  play(() => {
    House { olga, ann, bo, .. } = move_in()
    olga.set_zone("Europe/London")
    night = Span { start: at(:sat, "22:00"), end: at(:sun, "02:00") }
    for person in [ann, bo] { person.client.send(Server.free_times.offer([night])) }
    since = checkpoint()
    id = book(olga, Details { title: "Sofa", minutes }).value.job_id

    tab = ann.client.open_tab("/")
    expect tab.texts(css(".when")) == ["Sat, Mar 6, 10:00 PM – {on_page}"]
    tab.visit("/jobs/{id}")
    expect tab.texts(css("#status h2")) == ["Sat, Mar 6, 10:00 PM – {on_page}"]

    [mail] = inboxes(since).of("ann") else panic("she gets one mail")
    shift = "“Sofa” on Saturday 6 March, 22:00 to {in_mail} GMT"
    expect mail.subject == "You're helping with {shift}"
    expect mail.text().starts_with("You're confirmed for {shift}.")
  })
}

test "wherever a job's time is given, it names each day and each clock that the job runs into" {
  set_time_limit(3m)
  (zone, start) = each(
    ("Europe/London", "2027-03-09T10:00:00Z"),
    ("Europe/London", "2027-03-09T00:00:00Z"),
    ("Europe/London", "2027-03-27T23:00:00Z"),     // The next day has 23 hours.
    ("Europe/London", "2027-10-30T23:30:00Z"),     // This day has 25.
    ("Europe/London", "2027-10-31T01:00:00Z"),     // The clocks have just gone back.
    ("America/Santiago", "2027-04-04T01:00:00Z"),  // In two hours, midnight becomes 23:00.
    ("Asia/Tokyo", "2027-03-09T23:00:00Z"),        // It's 8:00 at home.
    ("America/New_York", "2028-01-01T03:00:00Z"),  // It's 22:00 on New Year's Eve.
  )

  (home, minutes) = (tzdata.load(zone) else panic("not a zone"), each(120, 121, 1440))
  from = time.parse(start) else panic("not a time")
  span = Span { start: minute_of(from), end: minute_of(from) + minutes }
  days = Set.of(List.filled_by(minutes, i => home.format("%Y-%m-%d", from + 1m * i)))
  (page_day, mail_day) = if days.size > 1 { ("%a, %b %-d, ", "%A %-d %B, ") } else { ("", "") }
  label = if home.format("%z", from) == home.format("%z", moment_of(span.end)) { "" } else { " %Z" }
  page_end = home.format("{page_day}%-I:%M %p{label}", moment_of(span.end))
  mail_end = home.format("{mail_day}%H:%M %Z", moment_of(span.end))
  on_page = "{home.format("%a, %b %-d, %-I:%M %p{label}", from)} – {page_end}"
  on_chart = "{home.format("{page_day}%-I:%M %p{label}", from)} – {page_end}"
  in_mail = "{home.format("%A %-d %B, %H:%M{label}", from)} to {mail_end}"

  play(() => {
    House { olga, ann, .. } = move_in()
    olga.set_zone(zone)
    for person in [olga, ann] { person.client.send(Server.free_times.offer([span])) }
    since = checkpoint()
    sofa = book(olga, Details { title: "Sofa", minutes })
    wait(20s)
    tab = ann.client.open_tab("/jobs/{sofa.value.job_id}")
    expect tab.texts(css("#status h2")) == [on_page]
    expect tab.name_of(css(`[aria-label="Ann's day"] .booked`)) == "Sofa, {on_chart}"

    olga.client.send(Server.crews.call_off(sofa))
    tab.visit("/")
    expect tab.texts(css(".when")) == [on_page]
    expect tab.is_visible("Olga called off the last crew ({on_page}).")
    ann.client.send(Server.free_times.withdraw([span]))
    wait(20s)
    expect tab.texts(css(".chance strong")) == [on_page]
    expect inboxes(since).subjects("ann")
      == ["You're helping with “Sofa” on {in_mail}", "Called off: “Sofa” on {in_mail}"]
  })
}
