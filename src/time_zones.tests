// The page and the emails give the same times, by the server's rules for the household's zone.
import test_tabs { BrowserTab, css }
import tzdata
import zone
import server/scenarios { checkpoint, wait }
import ../share/job { Details }
import ../share/span { moment_of, Span }
import ./free_times
import ./helpers/bookings { book }
import ./helpers/house { House, move_in, Resident }
import ./helpers/inbox { inboxes }
import ./helpers/my_times { blocks, paint, type_in }
import ./helpers/setups { confirm_sofa }
import ./helpers/times { at, hours }
import ./main { play }

with scenarios, test_tabs

// Measuring something makes a test run in Chromium, which has its own rules for time zones.
fn open_in_chromium(person: Resident, address: Str) -> BrowserTab {
  tab = person.client.open_tab(address)
  _ = tab.bounding_box(css("main"))
  tab
}

test "in Havana, the page agrees with the emails and with a job's hours" {
  play(() => {
    House { olga, ann, bo, .. } = move_in()
    olga.set_zone("America/Havana")
    for person in [ann, bo] {
      type_in(open_in_chromium(person, "/times"), "2027-03-02", "18:00", "21:00")
    }

    sofa = olga.list(Details { title: "Sofa", minutes: 60 })
    _ = olga.list(Details { title: "Shed", minutes: 60, hours: hours("18:00", "19:00") })
    (tab, since) = (open_in_chromium(olga, "/"), checkpoint())
    expect tab.texts(css("#suggested .when")) == List.filled(2, "Tomorrow, 6:00 PM – 7:00 PM")
    tab.click("Confirm: Sofa")
    expect inboxes(since).subjects("ann")
      == ["You're helping with “Sofa” on Tuesday 2 March, 18:00 to 19:00 CDT"]

    later = checkpoint()
    tab.visit("/jobs/{sofa}/time")
    tab.type("Start", "18:30")
    tab.click("Save the new time")
    expect tab.texts(css("#status h2")) == ["Tomorrow, 6:30 PM – 7:30 PM"]
    expect inboxes(later).subjects("ann")
      == ["New time: “Sofa” on Tuesday 2 March, 18:30 to 19:30 CDT"]
  })
}

test "what's painted and drawn on the calendar goes by the server's rules for the zone" {
  name = each("America/Havana", "America/Vancouver", "Africa/Casablanca", "Asia/Kathmandu")
  rules = tzdata.load(name) else panic("not a zone")
  play(() => {
    House { olga, ann, .. } = move_in()
    olga.set_zone(name)
    tab = open_in_chromium(ann, "/times")
    paint(tab, :tue, 23.2, :tue, 23.7)
    expect ann.free().map(it => (rules.format("%F %R", moment_of(it.start)), Int(it.minutes())))
      == [("2027-03-02 23:00", 60)]

    olga.client.send(Server.free_times.offer(ann.free()))
    _ = book(olga, Details { title: "Sofa" })
    wait(3s)
    expect blocks(tab, "booked") == ["tue 23.0 to 23.5"]
    expect tab.texts(css("#my-times li div")) == ["Tomorrow 11:30 PM – 12:00 AM"]
  })
}

test "a page that's open follows a change of zone" {
  play(() => {
    (home, _) = confirm_sofa()
    tab = home.ann.client.open_tab("/")
    home.olga.set_zone("America/Havana")
    wait(3s)
    expect tab.texts(css(".when")) == ["Tomorrow, 2:00 PM – 3:00 PM"]
  })
}

test "for every zone, the rules that a page is sent are those that the server goes by" {
  for name in tzdata.names() {
    (sent, used) = (zone.parse_tzif(tzdata.tzif(name) else []), tzdata.load(name))
    for week in 0..104 {
      moment = moment_of(at(:mon, "09:00")) + 168h * week
      expect sent is not none and sent?.offset_at(moment) == used?.offset_at(moment)
    }
  }
}

test "a mail gives the day and the time at home" {
  play(() => {
    House { olga, ann, .. } = move_in()
    olga.set_zone("Asia/Tokyo")
    for person in [olga, ann] { person.offer(:tue, "23:00", "23:30") }
    since = checkpoint()
    _ = book(olga, Details { title: "Sofa" })
    when = "Wednesday 3 March, 08:00 to 08:30 JST"
    expect inboxes(since).openings()
      == ["ann: You're confirmed for “Sofa” on {when}. The crew is Olga, Ann."]
  })
}

test "a job that runs past midnight names the next day, and one that ends at midnight doesn't" {
  (minutes, on_page, in_mail) =
    each((180, "Sun, Mar 7, 1:00 AM", "Sunday 7 March, 01:00"), (120, "12:00 AM", "00:00"))
  play(() => {
    House { olga, ann, bo, .. } = move_in()
    olga.set_zone("Europe/London")
    night = Span { start: at(:sat, "22:00"), end: at(:sun, "02:00") }
    for person in [ann, bo] { person.client.send(Server.free_times.offer([night])) }
    since = checkpoint()
    id = book(olga, Details { title: "Sofa", minutes }).value.job_id

    tab = ann.client.open_tab("/")
    expect tab.texts(css(".when")) == ["Sat, Mar 6, 10:00 PM – {on_page}"]
    tab.visit("/jobs/{id}")
    expect tab.texts(css("#status h2")) == ["Sat, Mar 6, 10:00 PM – {on_page}"]

    [mail] = inboxes(since).of("ann") else panic("she gets one mail")
    shift = "“Sofa” on Saturday 6 March, 22:00 to {in_mail} GMT"
    expect mail.subject == "You're helping with {shift}"
    expect mail.text().starts_with("You're confirmed for {shift}.")
  })
}
