import calls { Seen }
import tzdata
import server/scenarios { checkpoint, kill, PeerResponse, set_peer, start, wait }
import ../share/job { Booking, Details }
import ../share/span { moment_of, Span }
import ./board
import ./free_times
import ./helpers/bookings { as_confirmed, book, change, confirm, proposal }
import ./helpers/house { House, move_in, move_out_and_back, Resident }
import ./helpers/inbox { end_outage, inboxes, inboxes_so_far, Mail }
import ./helpers/setups { confirm_sofa }
import ./helpers/times { at, between, Day, wait_until }
import ./history
import ./household
import ./main { play }
import ./people

with scenarios

test "a crew is told when it's confirmed, and the rest of it when someone drops out or moves out" {
  play(() => {
    House { olga, ann, bo, .. } = move_in()
    for person in [ann, bo] { person.offer(:tue, "10:00", "12:00") }
    (at_first, when) = (checkpoint(), "Tuesday 2 March, 10:00 to 10:30 UTC")
    sofa = book(olga, Details { title: "Sofa" })
    news = "You're confirmed for “Sofa” on {when}. The crew is Ann, Bo."
    expect inboxes(at_first).openings() == ["ann: {news}", "bo: {news}"]

    later = checkpoint()
    if each(true, false) {
      bo.client.send(Server.crews.drop_out(sofa))
    } else {
      olga.client.send(Server.people.move_out(bo.id))
    }

    expect inboxes(later).openings() == ["ann: You're no longer needed for “Sofa” on {when}."]
  })
}

test "someone who has moved out is told of a call-off just if they're back before its time ends" {
  (clock, is_in_time) = each(("09:00", true), ("10:30", false))
  play(() => {
    House { olga, ann, bo, .. } = move_in()
    for person in [ann, bo] { person.offer(:tue, "10:00", "12:00") }
    _ = book(olga, moving)
    wait(1m)
    since = checkpoint()
    olga.client.send(Server.people.move_out(bo.id))
    wait_until(:tue, clock)
    expect inboxes(since).openings() == ["ann: {release}"]

    later = checkpoint()
    olga.client.send(Server.people.move_back_in(bo.id))
    wait(15m)
    expect inboxes(later).openings() == if is_in_time { ["bo: {release}"] } else { [] }
  })
}

test "a mail gives the day and the time at home" {
  play(() => {
    House { olga, ann, .. } = move_in()
    olga.set_zone("Asia/Tokyo")
    for person in [olga, ann] { person.offer(:tue, "23:00", "23:30") }
    since = checkpoint()
    _ = book(olga, moving)
    when = "Wednesday 3 March, 08:00 to 08:30 JST"
    expect inboxes(since).openings()
      == ["ann: You're confirmed for “Sofa” on {when}. The crew is Olga, Ann."]
  })
}

// A reader takes a time that has no label to go by the next one.
test "in any zone, a time near a change of the clocks can be read back exactly" {
  from = moment_of(at(:mon, "09:00"))
  for zone in tzdata.names() {
    db = State { household: state.Household { name: "Home", zone } }
    home = household.zone_of(db)
    first = home.next_change(from) else continue
    for change in [first, home.next_change(first) else first] {
      sides = [change - 1m, change]
      for (before, after) in [(60, 0), (30, 30), (1, 1), (0, 60), (61, -1), (720, 720)] {
        span = Span { start: minute_of(change) - before, end: minute_of(change) + after }
        told = notice_words.letter(db, "Sofa", Booking { span, crew: [] }, :called_off)
        when = told.words.subject.cut_text("” on ").1 else panic("it has no time")
        (start, some(end)) = when.cut_text(" to ") else panic("it has no end")
        end_label = end.cut_last(' ').1 else panic("its end has no label")
        start_label = start.cut(':').1?.cut(' ').1 else end_label
        for (words, label, minute) in [
          (start, start_label, span.start),
          (end, end_label, span.end),
        ] {
          meant = sides.map(it => home.offset_at(it)).filter(it => it.name == label)
          expect not meant.is_empty()
          expect meant.all(offset => words.contains(offset.format("%H:%M", moment_of(minute))))
        }
      }
    }
  }
}

test "a crew is told whatever characters the job's title has" {
  play(() => {
    House { olga, ann, bo, .. } = move_in()
    for person in [ann, bo] { person.offer(:tue, "10:00", "12:00") }
    since = checkpoint()
    _ = book(olga, Details { title: "Move\tthe\nsofa\u{7f}🛋" })
    expect inboxes(since).openings()[0]
      == "ann: {confirmation("10:00 to 10:30", title: "Move the sofa 🛋")}"
  })
}

test "a call-off waits for a confirmation that a slow relay hasn't taken yet" {
  play(() => {
    House { olga, ann, bo, .. } = move_in()
    for person in [ann, bo] { person.offer(:tue, "10:00", "12:00") }
    since = checkpoint()
    set_peer("smtp", :slow(20s))
    sofa = book(olga, moving)
    wait(2s)
    set_peer("smtp", :ok)
    olga.client.send(Server.crews.call_off(sofa))
    wait(15s)
    expect inboxes_so_far(since).of("ann").size == 1
    expect inboxes(since).of("ann").map(it => it.lines[0])
      == [confirmation("10:00 to 10:30"), release]
  })
}

test "a call-off has its time, where its reader stands, and a link to the job" {
  play(() => {
    (House { olga, .. }, id) = confirm_sofa()
    since = checkpoint()
    olga.client.send(Server.crews.call_off(as_confirmed(olga, id)))
    [mail] = inboxes(since).of("ann") else panic("she gets one mail")
    expect mail.subject == "Called off: “Sofa” on Tuesday 2 March, 18:00 to 19:00 GMT"
    expect mail.lines == [
      "You're no longer needed for “Sofa” on Tuesday 2 March, 18:00 to 19:00 GMT.",
      "You aren't needed for it at any time to come.",
      "",
      "https://app.example/jobs/{id}",
    ]
  })
}

test "the news of a new time, or that a job is done, names another job that has its title" {
  play(() => {
    (House { olga, bo, .. }, id) = confirm_sofa()
    _ = book(olga, Details { title: "Sofa", minutes: 60 })
    wait(1m)
    since = checkpoint()
    change(olga, id, :sat, "10:00")
    wait(1m)
    bo.client.send(Server.crews.mark_done(as_confirmed(bo, id)))
    [moved, done] = inboxes(since).of("ann") else panic("she gets two mails")
    other = "Another job called “Sofa” does need you, on Tuesday 2 March, 19:00 to 20:00 GMT."
    ending: List<Text> = [other, "", "https://app.example/jobs/{id}"]
    expect moved.subject.starts_with("New time") and moved.lines[1..] == ending
    expect done.subject.starts_with("Already done") and done.lines[2..] == ending
    expect done.lines[1] == "You aren't needed for it at any time to come."
  })
}

test "someone who moves back in and is confirmed for an overlapping time gets both mails" {
  play(() => {
    (home, id) = confirm_sofa()
    (olga, since) = (home.olga, checkpoint())
    var bo = copy home.bo
    move_out_and_back(olga, edit bo)
    bo.offer(:tue, "18:30", "21:00")
    _ = confirm(olga, id)
    wait(18m)
    [confirmed, called_off] = inboxes(since).of("bo") else panic("he gets two mails")
    expect confirmed.subject == "You're helping with “Sofa” on Tuesday 2 March, 18:30 to 19:30 GMT"
    expect called_off.subject == "Called off: “Sofa” on Tuesday 2 March, 18:00 to 19:00 GMT"
    expect called_off.lines[1] == "You're needed for it on Tuesday 2 March, 18:30 to 19:30 GMT."
  })
}

// ## While the relay is down

const moving = Details { title: "Sofa" }

// Ann and Bo are confirmed for Tuesday from 10:00 to 10:30, and then `meanwhile` happens, all
// before any mail gets through. Returns the first line of each mail that Ann gets in the end,
// sorted.
fn after_outage(meanwhile: fn(House, Proposal)) -> List<Text> {
  home = move_in()
  for person in [home.ann, home.bo, home.cy] { person.offer(:tue, "10:00", "12:00") }
  since = checkpoint()
  set_peer("smtp", :down)
  meanwhile(home, book(home.olga, moving).value)
  wait(10s)
  end_outage()
  inboxes(since).of("ann").map(it => it.lines[0]).sorted()
}

// Calls off `first`, and confirms the same job again.
fn replan(home: House, first: Proposal, details: Details, booking: Booking) {
  home.olga.client.send(Server.crews.call_off(Seen.of(first)))
  home.olga.update(first.job_id, first.details, details)
  home.olga.client.send(Server.crews.confirm(Seen.of(Proposal { ..first, details, booking })))
}

fn confirmation(times: Str, crew: Str = "Ann, Bo", title: Str = "Sofa") -> Text {
  "You're confirmed for “{title}” on Tuesday 2 March, {times} UTC. The crew is {crew}."
}

fn already_done(times: Str, marked_by: Str) -> Text {
  "“Sofa” on Tuesday 2 March, {times} is already done, and doesn't need you then. "
    + "{marked_by} marked it done."
}

const release = "You're no longer needed for “Sofa” on Tuesday 2 March, 10:00 to 10:30 UTC."

test "a mail that's still true arrives after an outage and a restart" {
  play(() => {
    mails = after_outage((_, _) => {
      kill()
      start([])
    })

    expect mails == [confirmation("10:00 to 10:30")]
  })
}

test "a confirmation is dropped once the crew has been called off" {
  play(() => {
    mails =
      after_outage((home, first) => home.olga.client.send(Server.crews.call_off(Seen.of(first))))
    expect mails == [release]
  })
}

test "a confirmation is dropped once the job is done" {
  play(() => {
    mails =
      after_outage((home, first) => home.bo.client.send(Server.crews.mark_done(Seen.of(first))))
    expect mails == [already_done("10:00 to 10:30 UTC", "Bo")]
  })
}

test "the first time is called off if the job now has another end, or an overlapping start" {
  play(() => {
    (from, until) = each(("10:00", "11:00"), ("10:00", "10:15"), ("10:15", "10:45"))
    moved = between(:tue, from, until)
    mails = after_outage((home, first) => {
      replan(
        home,
        first,
        Details { ..moving, minutes: moved.minutes() },
        Booking { ..first.booking, span: moved },
      )
    })

    expect mails == [confirmation("{from} to {until}"), release]
  })
}

test "only the latest is sent if the rest of the crew has changed" {
  play(() => {
    mails = after_outage((home, first) => {
      replan(home, first, moving, Booking { ..first.booking, crew: [home.ann.id, home.cy.id] })
    })

    expect mails == [confirmation("10:00 to 10:30", crew: "Ann, Cy")]
  })
}

test "it's called off under its first title if the job has another" {
  play(() => {
    mails =
      after_outage((home, first) => replan(home, first, Details { title: "Piano" }, first.booking))
    expect mails == [confirmation("10:00 to 10:30", title: "Piano"), release]
  })
}

test "someone is still told that they aren't needed if the job has gone to others" {
  play(() => {
    mails = after_outage((home, first) => {
      replan(home, first, moving, Booking { ..first.booking, crew: [home.bo.id, home.cy.id] })
    })

    expect mails == [release]
  })
}

test "someone is told about both times if the job has moved to a later one" {
  play(() => {
    mails = after_outage((home, first) => {
      replan(home, first, moving, Booking {
        ..first.booking,
        span: between(:tue, "10:30", "11:00"),
      })
    })

    expect mails == [confirmation("10:30 to 11:00"), release]
  })
}

test "a call-off doesn't release someone from a time that another job now needs them for" {
  play(() => {
    mails = after_outage((home, first) => {
      home.olga.client.send(Server.crews.call_off(Seen.of(first)))
      _ = book(home.olga, Details { title: "Rug" })
    })

    expect mails == [confirmation("10:00 to 10:30", title: "Rug"), release]
  })
}

test "a call-off doesn't say that a job is back on the list once others have done it" {
  play(() => {
    mails = after_outage((home, first) => {
      booking = Booking { ..first.booking, crew: [home.bo.id, home.cy.id] }
      replan(home, first, moving, booking)
      home.bo.client.send(Server.crews.mark_done(Seen.of(Proposal { ..first, booking })))
    })

    expect mails == [release]
  })
}

test "a crew is still told if the relay refuses its mail for a minute, as at a sending limit" {
  play(() => {
    House { olga, ann, bo, .. } = move_in()
    for person in [ann, bo] { person.offer(:tue, "10:00", "12:00") }
    set_peer("smtp", :status(550))
    _ = book(olga, moving)
    wait(1m)
    since = checkpoint()
    end_outage()
    expect inboxes(since).openings()
      == ["ann", "bo"].map(name => "{name}: {confirmation("10:00 to 10:30")}")
  })
}

// The job is on Friday from 10:00 to 12:00, which is 97 to 99 hours away.
test "however the relay fails, a mail is sent once it recovers, just if its time hasn't ended" {
  set_time_limit(2m)
  trouble: PeerResponse = each(:down, :drop, :status(451), :status(550))
  (outage, is_on) = (each(1m, 98h, 99h), each(true, false))
  play(() => {
    House { olga, ann, .. } = move_in()
    for person in [olga, ann] { person.offer(:fri, "10:00", "12:00") }
    set_peer("smtp", trouble)
    sofa = book(olga, Details { ..moving, minutes: 120 })
    if not is_on { olga.client.send(Server.crews.call_off(sofa)) }
    wait(outage)

    since = checkpoint()
    set_peer("smtp", :ok)
    wait(30m)
    news = if is_on { "You're helping with" } else { "Called off:" }
    subjects = inboxes(since).subjects("ann")
    expect subjects.size == if outage < 99h { 1 } else { 0 }
    expect subjects.all(it => it == "{news} “Sofa” on Friday 5 March, 10:00 to 12:00 UTC")
  })
}

// ## A job whose time is changed

fn new_time(times: Str, left: Str) -> Text {
  "“Sofa” is now on Tuesday 2 March, {times} UTC, instead of Tuesday 2 March, {left} UTC. "
    + "The crew is still Ann, Bo."
}

test "the news of a new time outlasts an outage and a restart, and replaces the confirmation" {
  play(() => {
    mails = after_outage((home, first) => {
      change(home.olga, first.job_id, :tue, "11:00")
      kill()
      start([])
    })

    expect mails == [new_time("11:00 to 11:30", "10:00 to 10:30")]
  })
}

test "after two changes only the latest time is given, and the first is called off if it's left" {
  (from, until, is_left) = each(
    ("11:30", "12:00", true),
    ("10:15", "10:45", true),
    ("10:30", "11:00", true),
    ("10:00", "10:30", false),
  )

  play(() => {
    mails = after_outage((home, first) => {
      for clock in ["11:00", from] { change(home.olga, first.job_id, :tue, clock) }
    })

    latest = new_time("{from} to {until}", "11:00 to 11:30")
    expect mails == [if is_left { release } else { confirmation("10:00 to 10:30") }, latest]
  })
}

test "if a job is brought forward and the news is held up past it, its old time is called off" {
  (clock, is_done, told): (Str, Bool, List<Text>) = each(
    ("09:00", false, [new_time("08:45 to 09:15", "10:00 to 10:30")]),
    ("09:00", true, [release]),
    ("09:15", false, [release]),
    ("10:30", false, []),
  )

  play(() => {
    House { olga, ann, bo, .. } = move_in()
    for person in [ann, bo] { person.offer(:tue, "10:00", "12:00") }
    id = book(olga, moving).value.job_id
    for person in [ann, bo] { person.offer(:tue, "08:00", "10:00") }
    wait(1m)
    set_peer("smtp", :down)
    change(olga, id, :tue, "08:45")
    wait_until(:tue, clock)
    if is_done { bo.client.send(Server.crews.mark_done(as_confirmed(bo, id))) }

    since = checkpoint()
    end_outage()
    expect inboxes(since).openings()
      == ["ann", "bo"].flat_map(name => told.map(it => "{name}: {it}"))
  })
}

// ## A job that's done early

// Ann, Bo and Cy are confirmed for Tuesday from 10:00 to 11:00.
fn book_three(home: House) -> Seen<Proposal> {
  home.olga.set_zone("Europe/London")
  for person in [home.ann, home.bo, home.cy] { person.offer(:tue, "10:00", "11:00") }
  book(home.olga, Details { ..moving, minutes: 60, crew_size: 3 })
}

const done_by_ann = already_done("10:00 to 11:00 GMT", "Ann")

test "the rest of a crew is told that its job is done, just if that's before its first minute" {
  (past_9_59, is_early) = each((0s, true), (58s, true), (60s, false), (2h, false))
  play(() => {
    home = move_in()
    sofa = book_three(home)
    wait_until(:tue, "09:59")
    wait(past_9_59)
    since = checkpoint()
    home.ann.client.send(Server.crews.mark_done(sofa))
    told: List<Text> = if is_early { ["bo", "cy"] } else { [] }
    expect inboxes(since).openings() == told.map(name => "{name}: {done_by_ann}")
    for name in told {
      expect inboxes(since).subjects(name)
        == ["Already done: “Sofa” on Tuesday 2 March, 10:00 to 11:00 GMT"]
    }

    expect home.ann.client.send(Server.history.standings()).map(it => it.minutes_done)
      == [0, 60, 60, 60]
  })
}

test "they're told after an outage and a restart, just if the job's time hasn't ended" {
  (day, clock, is_in_time) =
    each((Day.mon, "19:00", true), (Day.tue, "10:30", true), (Day.tue, "11:00", false))
  play(() => {
    home = move_in()
    sofa = book_three(home)
    wait(1m)
    set_peer("smtp", :down)
    home.ann.client.send(Server.crews.mark_done(sofa))
    kill()
    start([])
    wait_until(day, clock)

    since = checkpoint()
    set_peer("smtp", :ok)
    wait(25m)
    expect inboxes(since).openings()
      == if is_in_time { ["bo: {done_by_ann}", "cy: {done_by_ann}"] } else { [] }
  })
}

test "the news that a job is done waits for a confirmation that a slow relay hasn't taken yet" {
  play(() => {
    (home, since) = (move_in(), checkpoint())
    set_peer("smtp", :slow(20s))
    sofa = book_three(home)
    wait(2s)
    set_peer("smtp", :ok)
    home.ann.client.send(Server.crews.mark_done(sofa))
    wait(15s)
    expect inboxes_so_far(since).of("bo").size == 1
    expect inboxes(since).of("bo").map(it => it.lines[0])[1..] == [done_by_ann]
  })
}

// ## Someone who goes by their email alone

const titles = ["Sofa", "Rug", "Couch"]

// The last is an hour after the scene starts, so it may pass while a mail is held up.
const slots = [
  (Day.tue, "10:00", "10:30"), (Day.tue, "10:15", "10:45"), (Day.tue, "11:00", "11:30"),
  (Day.tue, "10:00", "11:00"), (Day.mon, "10:00", "10:30"),
]

type Which = Int where 0 <= it < 2
type Slot = Int where 0 <= it < 5
type TitleNumber = Int where 0 <= it < 3

type Ending = called_off | mate_drops_out | mate_moves_out | reader_moves_out | done_early

// Ends a job's crew or changes its time, or confirms one if it has none, after any renaming.
type Step {
  job: Which,
  slot: Slot,
  ending: Ending = :called_off,
  changes_time: Bool = false,
  renamed: TitleNumber? = none,
  is_without_ann: Bool = false,
  is_relay_up: Bool = false,
  is_slow: Bool = false,
}

type Steps = List<Step> where it.size <= 12

// A job and a time that someone would turn up for.
data Shift { title: Text, span: Span }

fn first_title(text: Str) -> Text? { Text(try text.cut_text("“").1?.cut_text("”").0) }

// The times that a text gives, in its order.
fn times_in(text: Str) -> List<Span> {
  text.split_text(" UTC").list().filter_map(part => {
    (before, clocks) = part.cut_last(',')
    (from, until) = (try clocks).trim().cut_text(" to ")
    between(if before.ends_with("Monday 1 March") { :mon } else { :tue }, from, try until)
  })
}

// A careful reader crosses out just the time that a mail takes back. A hasty one crosses out all
// that they have under its title. Both then write down each time that it says they're needed at.
fn read_mail(edit diary: List<Shift>, mail: Mail, is_hasty: Bool) {
  Mail { subject, lines, .. } = mail
  title = first_title(subject) else panic("its subject names no job")
  times = times_in(lines[0])
  expect first_title(lines[0]) == title and times_in(subject) == times[..1]

  is_confirmation = subject.starts_with("You're helping")
  if not is_confirmation {
    diary.retain(it => it.title != title or not (is_hasty or it.span == times.last()))
  }

  if is_confirmation or subject.starts_with("New time") {
    diary.push(Shift { title, span: times[0] })
  } else {
    is_needed = lines[1].contains("needed for it on ")
    expect is_needed or lines[1] == "You aren't needed for it at any time to come."
  }

  for line in lines[1..] {
    for span in times_in(line) {
      diary.push(Shift { title: first_title(line) else title, span })
    }
  }
}

// Those that haven't begun, in order. Nobody is emailed about a job that's done once it has.
fn still_ahead(shifts: [Shift]) -> List<(Text, Int, Int)> {
  ahead = shifts.filter(it => it.span.start > minute_of(Clock.now()))
  Set.of(ahead.map(it => (it.title, Int(it.span.start), Int(it.span.end)))).into_list().sorted()
}

fn shifts_of(person: Resident) -> List<Shift> {
  schedules = person.client.send(Server.free_times.everyone())
  mine = schedules.first_where(it => it.person.id == person.id) else panic("not listed")
  mine.booked.map(job => Shift { title: job.title, span: job.span })
}

fn check_diary_after(steps: [Step]) {
  play(() => {
    House { olga, ann, bo, cy } = move_in()
    since = checkpoint()
    var reader = copy ann, mates = [bo, cy], changes = 0
    var ids = titles[..2].map(title => olga.list(Details { title }))
    for step in steps {
      set_peer("smtp", if step.is_relay_up { :ok } else { :down }, optional: true)
      edit mate = mates[step.job]
      for person in [olga, reader, mate] {
        person.offer(:mon, "10:00", "23:00")
        person.offer(:tue, "10:00", "12:00")
      }

      (id, (day, from, until), before) = (copy ids[step.job], slots[step.slot], shifts_of(reader))
      card = olga.client.send(Server.board.closeup(id)).card
      if card.stage is :confirmed(earlier) {
        seen = as_confirmed(olga, id)
        match step.ending {
          _ if step.changes_time => _ = olga.refusal(Server.crews.change_time(seen, at(day, from)))
          :called_off => olga.client.send(Server.crews.call_off(seen))
          :mate_drops_out => mate.client.send(Server.crews.drop_out(seen))
          :reader_moves_out if earlier.crew.has(ann.id) => move_out_and_back(olga, edit reader)
          :mate_moves_out | :reader_moves_out => move_out_and_back(olga, edit mate)
          :done_early => {
            mate.client.send(Server.crews.mark_done(seen))
            ids[step.job] = olga.list(Details { title: titles[step.job] })
          }
        }
      } else {
        span = between(day, from, until)
        title = step.renamed.map(number => Text(titles[number])) else card.details.title
        olga.update(id, card.details, Details { title, minutes: span.minutes() })
        crew = [if step.is_without_ann { olga.id } else { ann.id }, mate.id]
        _ = olga.refusal(Server.crews.confirm(proposal(olga, id, Booking { span, crew })))
      }

      after = shifts_of(reader)
      changes += max(before.count(it => not after.has(it)), after.count(it => not before.has(it)))
      wait(if step.is_slow { 45m } else { 3m })
    }

    end_outage()
    mails = inboxes(since).of("ann")
    expect mails.size <= changes
    for is_hasty in [false, true] {
      var diary = List<Shift>()
      for mail in mails { read_mail(edit diary, mail, is_hasty) }
      expect still_ahead(diary) == still_ahead(shifts_of(reader))
    }
  })
}

test "however a crew ends, a reader of its mails doesn't turn up" {
  sofa = Step { job: 0, slot: 0, is_relay_up: true }
  check_diary_after([
    sofa,
    Step { ..sofa, ending: each(Ending.all), is_relay_up: each(true, false) },
  ])
}

test "whichever mails are held up, their reader turns up for just their jobs" (steps: Steps) {
  set_time_limit(2m)
  check_diary_after([Step { job: 0, slot: 0, is_relay_up: true }] + steps)
}

test "they do so if a call-off comes after another job's confirmation" {
  sofa = Step { job: 0, slot: 0 }
  check_diary_after([
    Step { ..sofa, is_relay_up: true },
    sofa,
    Step { ..sofa, job: 1, is_relay_up: true },
  ])
}

test "they do so if a job is moved a little and its crew then ends, and they never hear of the move" {
  moved = Step { job: 0, slot: 1 }
  check_diary_after([
    Step { job: 0, slot: 0, is_relay_up: true },
    moved,
    moved,
    Step { job: 1, slot: 2 },
    Step { ..moved, ending: each(Ending.all) },
  ])
}

test "they do so if a job's time is changed twice, whether or not its crew then ends" {
  (first, changed) =
    (Step { job: 0, slot: 0, is_relay_up: true }, Step { job: 0, slot: 1, changes_time: true })
  endings = Ending.all.map(ending => Step { job: 0, slot: 0, ending })
  last = each([Step { job: 1, slot: 0 }] + endings)
  check_diary_after([first, changed, Step { ..changed, slot: each(0, 2) }, last])
}

test "they do so if a job comes back under any title and at any time, whenever the relay does" {
  set_time_limit(2m)
  sofa = Step { job: 0, slot: 0 }
  again = Step { job: 0, slot: each(0..5), renamed: each(0, 2), is_relay_up: each(true, false) }
  check_diary_after([Step { ..sofa, is_relay_up: true }, sofa, again])
}

test "they do so if a job is moved to a time that passes before they hear of it" {
  changed = Step { job: 0, slot: 2, changes_time: true }
  check_diary_after([
    Step { job: 0, slot: 0, is_relay_up: true },
    changed,
    Step { ..changed, slot: 1, is_slow: true },
    Step { ..changed, slot: 4, is_slow: true },
  ])
}

test "they do so if two jobs have one title" {
  sofa = Step { job: 0, slot: 0 }
  check_diary_after([
    Step { ..sofa, is_relay_up: true },
    Step {
      ..sofa,
      slot: 2,
      changes_time: each(true, false),
      ending: each(:called_off, :done_early),
    },
    Step { ..sofa, job: 1, renamed: 0, is_relay_up: true },
  ])
}
