import calls { Seen }
import test_tabs { BoundingBox, BrowserTab, css, open_blank_tab }
import time
import tzdata
import server/scenarios { wait }
import ../share/job { Booking, Details }
import ../share/span { minute_of, minutes_a_day, moment_of, Span }
import ./crews { Proposal }
import ./free_times
import ./helpers/accounts { sign_in_by_form }
import ./helpers/bookings { book }
import ./helpers/house { House, move_in, resident }
import ./helpers/my_times { blocks, paint, type_in }
import ./helpers/times { at, between, Day }
import ./main { play }

with scenarios, test_tabs

test "a housemate adds free times, sees only their own listed, and withdraws one" {
  play(() => {
    resident("Bo").offer(:wed, "08:00", "09:00")
    ann = resident("Ann")
    tab = ann.client.open_tab("/times")
    expect tab.is_visible("You haven't marked any times.")
    type_in(tab, "2027-03-06", "22:00", "00:00")
    type_in(tab, "2027-03-02", "10:15", "13:00")
    expect tab.texts(css("#my-times li div"))
      == ["Tomorrow 10:15 AM – 1:00 PM", "Sat, Mar 6 10:00 PM – 12:00 AM"]
    tab.click(css("#my-times li:last-child button"))
    expect ann.free() == [between(:tue, "10:15", "13:00")]
  })
}

test "a time that's backward, or has passed, is explained" {
  play(() => {
    ann = resident("Ann")
    tab = ann.client.open_tab("/times")
    type_in(tab, "2027-03-02", "14:00", "13:00")
    expect tab.is_visible("End later than you start.")
    type_in(tab, "2027-02-27", "12:00", "13:00")
    expect tab.is_visible("That time has already passed.")
    expect ann.free().is_empty()
  })
}

test "a weekly time is in the household's zone, and keeps its hour when the clocks change" {
  play(() => {
    olga = move_in().olga
    olga.set_zone("America/New_York")
    tab = olga.client.open_tab("/times")
    expect tab.is_visible("These are the times at home (America/New York).")
    tab.type("Repeat", "four_weeks")
    type_in(tab, "2027-03-06", "10:00", "12:00")

    // New York's clocks go forward on March 14.
    (winter, summer, week) = (at(:sat, "15:00"), at(:sat, "14:00"), 7 * minutes_a_day)
    expect olga.free().map(it => it.start)
      == [winter, winter + week, summer + 2 * week, summer + 3 * week]
    tab.click("Later week")
    tab.click("Later week")
    expect tab.texts(css("#my-times li div")) == ["Sat, Mar 20 10:00 AM – 12:00 PM"]
  })
}

test "a time that ends in the hour that the clocks skip doesn't run on past it" {
  play(() => {
    olga = move_in().olga
    olga.set_zone("America/New_York")
    tab = olga.client.open_tab("/times?week=1")
    type_in(tab, "2027-03-14", "01:00", "02:30")
    expect tab.texts(css("#my-times li div")) == ["Sun, Mar 14 1:00 AM – 3:00 AM"]
    type_in(tab, "2027-03-14", "02:00", "02:30")
    expect tab.is_visible("The clocks skip that time.")
  })
}

// The first minute at which the clocks in `zone` have reached this time.
fn first_reaching(zone: Str, day: Str, clock: Str) -> Int {
  home = tzdata.load(zone) else panic("not a zone")
  var minute = minute_of((time.parse("{day}T00:00:00Z") else panic("not a day")) - 24h)
  while home.format("%Y-%m-%d %H:%M", moment_of(minute)) < "{day} {clock}" { minute += 1 }
  minute
}

test "on a night when the clocks change, a time runs from when they reach its start to its end" {
  (zone, day) = each(
    ("America/New_York", "2027-03-14"),     // 2:00 becomes 3:00.
    ("America/New_York", "2027-11-07"),     // 2:00 becomes 1:00.
    ("America/Santiago", "2027-09-05"),     // 0:00 becomes 1:00.
    ("Australia/Lord_Howe", "2027-10-03"),  // 2:00 becomes 2:30.
  )

  clocks = ["00:00", "00:30", "01:15", "02:00", "02:15", "02:40", "03:10", "04:00"]
  play(() => {
    olga = move_in().olga
    olga.set_zone(zone)
    tab = olga.client.open_tab("/times")
    for i in 1..clocks.size {
      (from, until) = (clocks[i - 1], clocks[i])
      type_in(tab, day, from, until)
      expect olga.free().first()
        == Span.of(first_reaching(zone, day, from), first_reaching(zone, day, until))
      olga.client.send(Server.free_times.withdraw(olga.free()))
    }
  })
}

test "a time for every weekday leaves out weekends, and today's if that has passed" {
  play(() => {
    ann = resident("Ann")
    tab = ann.client.open_tab("/times")
    tab.type("Repeat", "weekdays")
    type_in(tab, "2027-03-01", "07:00", "08:00")
    expect ann.free().size == 19 and ann.free()[0] == between(:tue, "07:00", "08:00")
    expect tab.count(css("#my-times li")) == 4
    type_in(tab, "2027-03-03", "06:00", "09:00", button: "I'm not free")
    expect ann.free() == [between(:tue, "07:00", "08:00")]
  })
}

test "a time on the last day that the form takes is listed in the last week" {
  play(() => {
    tab = resident("Ann").client.open_tab("/times?week=99")
    type_in(tab, "2028-02-29", "18:00", "20:00")
    expect tab.texts(css("#my-times li div")) == ["Tue, Feb 29 6:00 PM – 8:00 PM"]
  })
}

test "the weeks reach the last minute that the server takes, at any time of day" {
  play(() => {
    olga = move_in().olga
    olga.set_zone(each("UTC", "Pacific/Honolulu", "America/Anchorage"))  // 9:00, 23:00 and 0:00
    end = at(:mon, "09:00") + span.max_minutes_ahead
    olga.client.send(Server.free_times.offer([Span { start: end - 1, end }]))
    expect olga.refusal(Server.free_times.offer([Span { start: end, end: end + 1 }]))
      == "Choose a time within the next year."
    expect olga.client.open_tab("/times?week=999").count(css("#my-times li")) == 1
  })
}

test "until the household has a time zone, times are the device's" {
  play(() => {
    (ann, tab) = (resident("Ann"), open_blank_tab())
    tab.set_time_zone("Europe/Berlin")
    tab.visit("/times")
    sign_in_by_form(tab, "ann", "a-password")
    type_in(tab, "2027-03-02", "10:00", "12:00")
    expect ann.free() == [between(:tue, "09:00", "11:00")]
  })
}

test "a drag marks several days, and one that starts on a mark clears all but a confirmed job" {
  play(() => {
    House { olga, ann, bo, .. } = move_in()
    bo.offer(:tue, "11:00", "15:00")
    tab = ann.client.open_tab("/times")
    paint(tab, :wed, 12.7, :tue, 10.2)
    expect ann.free() == [between(:tue, "10:00", "13:00"), between(:wed, "10:00", "13:00")]

    _ = book(olga, Details { title: "Sofa", minutes: 60 })
    wait(3s)
    expect blocks(tab, "free") == ["tue 10.0 to 13.0", "wed 10.0 to 13.0"]
    expect blocks(tab, "booked") == ["tue 11.0 to 12.0"]
    expect blocks(tab, "others") == ["tue 12.0 to 15.0"]
    expect tab.texts(css("#my-times small"))
      == ["10:00 AM – 11:00 AM", "12:00 PM – 1:00 PM", "10:00 AM – 1:00 PM"]

    paint(tab, :tue, 10.7, :tue, 14.2)
    expect ann.free() == [
      between(:tue, "10:00", "10:30"), between(:tue, "11:00", "12:00"),
      between(:wed, "10:00", "13:00"),
    ]
  })
}

test "a mark shows at once, and goes if it can't be saved" {
  play(() => {
    tab = resident("Ann").client.open_tab("/times")
    tab.set_network(:offline)
    paint(tab, :sat, 9.2, :sat, 9.2)
    expect blocks(tab, "free") == ["sat 9.0 to 9.5"]
    wait(1m)
    expect tab.count(css(".surface .free")) == 0
  })
}

test "on a phone, a tap marks half an hour, and scrolling marks nothing" {
  play(() => {
    ann = resident("Ann")
    tab = ann.client.open_tab("/times")
    tab.resize(390, 800)
    grid = tab.bounding_box(css(".surface"))
    (thursday, hour) = (grid.width / 2.0, grid.height / 18.0)
    tab.finger_down(css(".surface"), thursday, 2.2 * hour)
    tab.finger_up()
    tab.finger_down(css(".surface"), thursday, 9.0 * hour)
    tab.finger_move(css(".surface"), thursday, 4.0 * hour)
    tab.finger_up()
    expect ann.free() == [between(:thu, "08:00", "08:30")]
    expect not tab.overflows_horizontally(css("html"))
  })
}

test "the grid takes in the night when a free time is in it" {
  play(() => {
    ann = resident("Ann")
    ann.offer(:tue, "03:30", "05:00")
    tab = ann.client.open_tab("/times")
    expect tab.texts(css(".axis small"))[..2] == ["2 AM", "4 AM"]
    tab.click("Later week")
    expect tab.texts(css(".axis small"))[..2] == ["6 AM", "8 AM"]
    expect tab.texts(css(".days b")) == ["8", "9", "10", "11", "12", "13", "14"]
  })
}

// ## Labels

// Boxes that only touch may share a fraction of a pixel.
fn overlap(a: BoundingBox, b: BoundingBox) -> Bool {
  min(a.x + a.width, b.x + b.width) - max(a.x, b.x) > 0.5
    and min(a.y + a.height, b.y + b.height) - max(a.y, b.y) > 0.5
}

fn boxes(tab: BrowserTab, selector: Str) -> List<BoundingBox> {
  if tab.is_visible(css(selector)) { tab.bounding_boxes(css(selector)) } else { [] }
}

// The labels of one kind of block that are in sight.
fn labels(tab: BrowserTab, kind: Str) -> List<BoundingBox> {
  grid = tab.bounding_box(css(".surface"))
  boxes(tab, ".surface .{kind} span").filter(label => overlap(label, grid))
}

fn jobs_over(tab: BrowserTab, label: BoundingBox) -> Int {
  boxes(tab, ".surface .booked").count(job => overlap(job, label))
}

test "a job at the start of a free time hides none of its label, and a phone shows no labels" {
  play(() => {
    House { olga, ann, bo, .. } = move_in()
    olga.set_zone("Europe/London")
    for person in [ann, bo] { person.offer(:tue, "18:00", "21:00") }
    _ = book(olga, Details { title: "Move the sofa upstairs", minutes: 45 })
    tab = ann.client.open_tab("/times")
    tab.resize(1280, 900)
    expect tab.texts(css(".surface .free")) == ["6:00 PM – 9:00 PM"]
    expect labels(tab, "free").map(label => jobs_over(tab, label)) == [0]
    expect labels(tab, "booked").size == 1
    tab.resize(390, 800)
    expect labels(tab, "free").is_empty() and labels(tab, "booked").is_empty()
  })
}

test "a free time's label is in the first gap that holds it, and is left out if none does" {
  (from, until, label_at) = each(
    ("18:00", "18:45", some("18.75")),
    ("18:15", "20:00", some("20.00")),
    ("19:30", "19:45", some("18.00")),
    ("18:15", "20:45", none),
    ("18:00", "21:00", none),
  )

  play(() => {
    House { olga, ann, .. } = move_in()
    ann.offer(:tue, "18:00", "21:00")
    olga.offer(:tue, from, until)
    _ = book(olga, Details { title: "Sofa", minutes: between(:tue, from, until).minutes() })
    tab = ann.client.open_tab("/times")
    grid = tab.bounding_box(css(".surface"))
    tops = labels(tab, "free").map(it => (6.0 + 18.0 * (it.y - grid.y) / grid.height).to_fixed(2))
    expect tops.first() == label_at
  })
}

test "a free time's label is whole or left out, however short the time, at any width" {
  play(() => {
    ann = resident("Ann")
    for i, until in ["10:05", "10:30", "10:45", "11:00", "11:30", "11:45", "13:00"] {
      ann.offer(Day.all[i], "10:00", until)
    }

    tab = ann.client.open_tab("/times")
    for width in [1280, 1000, 980, 640] {
      tab.resize(width, 900)
      expect labels(tab, "free").size >= 2
      for label in labels(tab, "free") {
        block = boxes(tab, ".surface .free").first_where(it => overlap(it, label))
          else panic("a label has no block")
        expect label.y + label.height <= block.y + block.height + 0.5
      }
    }
  })
}

type Fives = Int where 0 <= it <= 15

// Both are counted in five minutes. The job lasts for one more than `length`.
type Slot { gap: Fives, length: Fives }
type Slots = List<Slot> where it.size <= 4

// Each day's free time has a job in each of its slots. The last day's runs through the hour that
// the clocks repeat, so its jobs may be drawn over one another.
fn check_labels(days: [Slots; 7]) {
  play(() => {
    House { olga, ann, .. } = move_in()
    olga.set_zone("Europe/London")
    monday = minute_of(time.parse("2027-10-25T00:00:00Z") else panic("not a time"))
    for day, slots in days {
      var start = monday + day * minutes_a_day
      end = start + 15 + slots.sum(it => 5 * (it.gap + it.length + 1))
      for person in [olga, ann] {
        person.client.send(Server.free_times.offer([Span { start, end }]))
      }

      for slot in slots {
        start += 5 * slot.gap
        details = Details { title: "Move the sofa upstairs", minutes: 5 * (slot.length + 1) }
        span = Span { start, end: start + details.minutes }
        booking = Booking { span, crew: [olga.id, ann.id] }
        proposal = Proposal { job_id: olga.list(details), details, booking }
        olga.client.send(Server.crews.confirm(Seen.of(proposal)))
        start = span.end
      }
    }

    tab = ann.client.open_tab("/times?week=34")
    expect tab.count(css(".surface .free")) == 7
    for width in [1280, 1000, 640, 390] {
      tab.resize(width, 900)
      expect labels(tab, "free").all(label => jobs_over(tab, label) == 0)
      for from_last in 2..=4 {
        job = "booked:nth-last-child({from_last})"
        drawn_later = boxes(tab, ".surface .{job} ~ .booked")
        expect labels(tab, job).all(label => not drawn_later.any(it => overlap(it, label)))
      }
    }
  })
}

test "wherever jobs fall, no label is partly under one, at any width" (days: [Slots; 7]) {
  set_time_limit(5m)
  check_labels(days)
}

test "no label is partly under a job when short jobs follow each other, or share a repeated hour" {
  quarter = Slot { gap: 0, length: 2 }
  repeated: Slots = [Slot { gap: 1, length: 9 }, Slot { gap: 1, length: each(1, 11) }]
  check_labels([[quarter, quarter], [], [], [], [], [], repeated])
}
