// The page and the emails give the same times, by the server's rules for the household's zone.
import test_tabs { BrowserTab, css, open_blank_tab }
import tzdata
import zone
import server/scenarios { checkpoint, wait }
import ../share/job { Details }
import ../share/span { moment_of }
import ./crews
import ./free_times
import ./helpers/accounts { sign_in_by_form }
import ./helpers/bookings { as_confirmed, book }
import ./helpers/house { House, move_in, move_in_to_london, Resident }
import ./helpers/inbox { inboxes }
import ./helpers/my_times { blocks, paint, type_in }
import ./helpers/setups { confirm_sofa }
import ./helpers/times { at, during, hours, utc }
import ./main { play }

with scenarios, test_tabs

// Measuring something makes a test run in Chromium, which has its own rules for time zones.
fn open_in_chromium(person: Resident, address: Str) -> BrowserTab {
  tab = person.client.open_tab(address)
  _ = tab.bounding_box(css("main"))
  tab
}

test "in Havana, the page agrees with the emails and with a job's hours" {
  play(() => {
    House { olga, ann, bo, .. } = move_in()
    olga.set_zone("America/Havana")
    for person in [ann, bo] {
      type_in(open_in_chromium(person, "/times"), "2027-03-02", "18:00", "21:00")
    }

    sofa = olga.list(Details { title: "Sofa", minutes: 60 })
    _ = olga.list(Details { title: "Shed", minutes: 60, hours: hours("18:00", "19:00") })
    (tab, since) = (open_in_chromium(olga, "/"), checkpoint())
    expect tab.texts(css("#suggested .when")) == List.filled(2, "Tomorrow, 6:00 PM – 7:00 PM")
    tab.click("Confirm: Sofa")
    expect inboxes(since).subjects("ann")
      == ["You're helping with “Sofa” on Tuesday 2 March, 18:00 to 19:00 CDT"]

    later = checkpoint()
    tab.visit("/jobs/{sofa}/time")
    tab.type("Start", "18:30")
    tab.click("Save the new time")
    expect tab.texts(css("#status h2")) == ["Tomorrow, 6:30 PM – 7:30 PM"]
    expect inboxes(later).subjects("ann")
      == ["New time: “Sofa” on Tuesday 2 March, 18:30 to 19:30 CDT"]
  })
}

test "what's painted and drawn goes by the server's rules too" {
  name = each("America/Havana", "America/Vancouver", "Africa/Casablanca", "Asia/Kathmandu")
  rules = tzdata.load(name) else panic("not a zone")
  play(() => {
    House { olga, ann, .. } = move_in()
    olga.set_zone(name)
    tab = open_in_chromium(ann, "/times")
    paint(tab, :tue, 23.2, :tue, 23.7)
    expect ann.free().map(it => (rules.format("%F %R", moment_of(it.start)), Int(it.minutes())))
      == [("2027-03-02 23:00", 60)]

    olga.client.send(Server.free_times.offer(ann.free()))
    _ = book(olga, Details { title: "Sofa" })
    wait(3s)
    expect blocks(tab, "booked") == ["tue 23.0 to 23.5"]
    expect tab.texts(css("#my-times li div")) == ["Tomorrow 11:30 PM – 12:00 AM"]
  })
}

test "a page that's open follows a change of zone" {
  play(() => {
    (home, _) = confirm_sofa()
    tab = home.ann.client.open_tab("/")
    home.olga.set_zone("America/Havana")
    wait(3s)
    expect tab.texts(css(".when")) == ["Tomorrow, 2:00 PM – 3:00 PM"]
  })
}

test "for every zone, the rules that a page is sent are those that the server goes by" {
  for name in tzdata.names() {
    (sent, used) = (zone.parse_tzif(tzdata.tzif(name) else []), tzdata.load(name))
    for week in 0..104 {
      moment = moment_of(at(:mon, "09:00")) + 168h * week
      expect sent is not none and sent?.offset_at(moment) == used?.offset_at(moment)
    }
  }
}

// ## When the clocks change during a job

test "each end of the job is labeled, and other times read as usual" {
  play(() => {
    (House { olga, ann, bo, .. }, id) = confirm_sofa()
    nights = [during("03-27T22:00", "03-28T06:00"), during("10-30T22:00", "10-31T06:00")]
    for person in [ann, bo] { person.client.send(Server.free_times.offer(nights)) }
    tab = olga.client.open_tab("/jobs/{id}")
    for (day, start, on_page, in_mail) in [
      ("03-28", "00:30", "Mar 28, 12:30 AM GMT – 2:30 AM BST", "28 March, 00:30 GMT to 02:30 BST"),
      ("10-31", "01:30", "Oct 31, 1:30 AM BST – 1:30 AM GMT", "31 October, 01:30 BST to 01:30 GMT"),
      ("10-31", "03:00", "Oct 31, 3:00 AM – 4:00 AM", "31 October, 03:00 to 04:00 GMT"),
    ] {
      since = checkpoint()
      tab.click("Change the time")
      tab.type("Day", "2027-{day}")
      tab.type("Start", start)
      tab.click("Save the new time")
      expect inboxes(since).subjects("ann") == ["New time: “Sofa” on Sunday {in_mail}"]
      expect tab.texts(css("#status h2")) == ["Sun, {on_page}"]
    }
  })
}

test "until the household has a zone, the labels are the device's offsets" {
  play(() => {
    House { olga, ann, bo, .. } = move_in()
    night = during("11-07T05:30", "11-07T06:30")
    for person in [ann, bo] { person.client.send(Server.free_times.offer([night])) }
    _ = book(olga, Details { title: "Sofa", minutes: 60 })
    tab = open_blank_tab()
    tab.set_time_zone("America/New_York")
    tab.visit("/")
    sign_in_by_form(tab, "ann", "a-password")
    expect tab.texts(css(".when")) == ["Sun, Nov 7, 1:30 AM UTC-04:00 – 1:30 AM UTC-05:00"]
  })
}

test "in “Who's free”, a job that the clocks change during is labeled, and a free time isn't" {
  play(() => {
    (House { olga, ann, bo, .. }, id) = confirm_sofa()
    night = during("03-28T00:00", "03-28T03:00")
    for person in [ann, bo] { person.client.send(Server.free_times.offer([night])) }
    olga.client.send(Server.crews.change_time(as_confirmed(olga, id), utc("03-28T00:30")))
    tab = olga.client.open_tab("/jobs/{id}")
    expect tab.name_of(css(`[aria-label="Ann's day"] .free`)) == "Free, 12:00 AM – 4:00 AM"
    expect tab.name_of(css(`[aria-label="Ann's day"] .booked`))
      == "Sofa, 12:30 AM GMT – 2:30 AM BST"
  })
}

test "on My free times, a free time that the clocks change during isn't labeled" {
  play(() => {
    tab = move_in_to_london().ann.client.open_tab("/times?week=3")
    type_in(tab, "2027-03-28", "00:00", "04:00")
    times = "12:00 AM – 4:00 AM"
    expect tab.is_visible("Added: Sun, Mar 28, {times}.")
    expect tab.texts(css("#my-times small")) == [times]
      and tab.texts(css(".surface .free")) == [times]
    expect tab.is_visible("Withdraw Sun, Mar 28, {times}")
  })
}
