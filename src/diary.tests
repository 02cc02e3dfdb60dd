// Someone who keeps a diary from their email alone has to end up with just the jobs that need them.
import server/scenarios { checkpoint, set_peer, wait }
import ../share/job { Booking, Details }
import ../share/span { minute_of, Span }
import ./board
import ./crews
import ./free_times
import ./helpers/bookings { as_confirmed, proposal }
import ./helpers/house { House, move_in, move_out_and_back, Resident }
import ./helpers/inbox { end_outage, inboxes, Mail }
import ./helpers/times { at, between, Day }
import ./main { play }

with scenarios

const titles = ["Sofa", "Rug", "Couch"]

// The last is an hour after the scene starts, so it may pass while a mail is held up.
const slots = [
  (Day.tue, "10:00", "10:30"), (Day.tue, "10:15", "10:45"), (Day.tue, "11:00", "11:30"),
  (Day.tue, "10:00", "11:00"), (Day.mon, "10:00", "10:30"),
]

type Which = Int where 0 <= it < 2
type Slot = Int where 0 <= it < 5
type TitleNumber = Int where 0 <= it < 3

type Ending = called_off | mate_drops_out | mate_moves_out | reader_moves_out | done_early

// Ends a job's crew or changes its time, or confirms one if it has none, after any renaming.
type Step {
  job: Which,
  slot: Slot,
  ending: Ending = :called_off,
  changes_time: Bool = false,
  renamed: TitleNumber? = none,
  is_without_ann: Bool = false,
  is_relay_up: Bool = false,
  is_slow: Bool = false,
}

type Steps = List<Step> where it.size <= 12

// A job and a time that someone would turn up for.
data Shift { title: Text, span: Span }

fn first_title(text: Str) -> Text? { Text(try text.cut_text("“").1?.cut_text("”").0) }

// The times that a text gives, in its order.
fn times_in(text: Str) -> List<Span> {
  text.split_text(" UTC").list().filter_map(part => {
    (before, clocks) = part.cut_last(',')
    (from, until) = (try clocks).trim().cut_text(" to ")
    between(if before.ends_with("Monday 1 March") { :mon } else { :tue }, from, try until)
  })
}

// A careful reader crosses out just the time that a mail takes back. A hasty one crosses out all
// that they have under its title. Both then write down each time that it says they're needed at.
fn read_mail(edit diary: List<Shift>, mail: Mail, is_hasty: Bool) {
  Mail { subject, lines, .. } = mail
  title = first_title(subject) else panic("its subject names no job")
  times = times_in(lines[0])
  expect first_title(lines[0]) == title and times_in(subject) == times[..1]

  is_confirmation = subject.starts_with("You're helping")
  if not is_confirmation {
    diary.retain(it => it.title != title or not (is_hasty or it.span == times.last()))
  }

  if is_confirmation or subject.starts_with("New time") {
    diary.push(Shift { title, span: times[0] })
  } else {
    is_needed = lines[1].contains("needed for it on ")
    expect is_needed or lines[1] == "You aren't needed for it at any time to come."
  }

  for line in lines[1..] {
    for span in times_in(line) {
      diary.push(Shift { title: first_title(line) else title, span })
    }
  }
}

// Those that haven't begun, in order. Nobody is emailed about a job that's done once it has.
fn still_ahead(shifts: [Shift]) -> List<(Text, Int, Int)> {
  ahead = shifts.filter(it => it.span.start > minute_of(Clock.now()))
  Set.of(ahead.map(it => (it.title, Int(it.span.start), Int(it.span.end)))).into_list().sorted()
}

fn shifts_of(person: Resident) -> List<Shift> {
  schedules = person.client.send(Server.free_times.everyone())
  mine = schedules.first_where(it => it.person.id == person.id) else panic("not listed")
  mine.booked.map(job => Shift { title: job.title, span: job.span })
}

fn check_diary_after(steps: [Step]) {
  play(() => {
    House { olga, ann, bo, cy } = move_in()
    since = checkpoint()
    var reader = copy ann, mates = [bo, cy], changes = 0
    var ids = titles[..2].map(title => olga.list(Details { title }))
    for step in steps {
      set_peer("smtp", if step.is_relay_up { :ok } else { :down }, optional: true)
      edit mate = mates[step.job]
      for person in [olga, reader, mate] {
        person.offer(:mon, "10:00", "23:00")
        person.offer(:tue, "10:00", "12:00")
      }

      (id, (day, from, until), before) = (copy ids[step.job], slots[step.slot], shifts_of(reader))
      card = olga.client.send(Server.board.closeup(id)).card
      if card.stage is :confirmed(earlier) {
        seen = as_confirmed(olga, id)
        match step.ending {
          _ if step.changes_time => _ = olga.refusal(Server.crews.change_time(seen, at(day, from)))
          :called_off => olga.client.send(Server.crews.call_off(seen))
          :mate_drops_out => mate.client.send(Server.crews.drop_out(seen))
          :reader_moves_out if earlier.crew.has(ann.id) => move_out_and_back(olga, edit reader)
          :mate_moves_out | :reader_moves_out => move_out_and_back(olga, edit mate)
          :done_early => {
            mate.client.send(Server.crews.mark_done(seen))
            ids[step.job] = olga.list(Details { title: titles[step.job] })
          }
        }
      } else {
        span = between(day, from, until)
        title = step.renamed.map(number => Text(titles[number])) else card.details.title
        olga.update(id, card.details, Details { title, minutes: span.minutes() })
        crew = [if step.is_without_ann { olga.id } else { ann.id }, mate.id]
        _ = olga.refusal(Server.crews.confirm(proposal(olga, id, Booking { span, crew })))
      }

      after = shifts_of(reader)
      changes += max(before.count(it => not after.has(it)), after.count(it => not before.has(it)))
      wait(if step.is_slow { 45m } else { 3m })
    }

    end_outage()
    mails = inboxes(since).of("ann")
    expect mails.size <= changes
    for is_hasty in [false, true] {
      var diary = List<Shift>()
      for mail in mails { read_mail(edit diary, mail, is_hasty) }
      expect still_ahead(diary) == still_ahead(shifts_of(reader))
    }
  })
}

test "however a crew ends, a reader of its mails doesn't turn up" {
  sofa = Step { job: 0, slot: 0, is_relay_up: true }
  check_diary_after([
    sofa,
    Step { ..sofa, ending: each(Ending.all), is_relay_up: each(true, false) },
  ])
}

test "whichever mails are held up, their reader turns up for just their jobs" (steps: Steps) {
  set_time_limit(2m)
  check_diary_after([Step { job: 0, slot: 0, is_relay_up: true }] + steps)
}

test "a diary is right if a call-off comes after another job's confirmation" {
  sofa = Step { job: 0, slot: 0 }
  check_diary_after([
    Step { ..sofa, is_relay_up: true },
    sofa,
    Step { ..sofa, job: 1, is_relay_up: true },
  ])
}

test "a diary is right if a job is moved a little, unknown to its keeper, and its crew then ends" {
  moved = Step { job: 0, slot: 1 }
  check_diary_after([
    Step { job: 0, slot: 0, is_relay_up: true },
    moved,
    moved,
    Step { job: 1, slot: 2 },
    Step { ..moved, ending: each(Ending.all) },
  ])
}

test "a diary is right if a job's time is changed twice, whether or not its crew then ends" {
  (first, changed) =
    (Step { job: 0, slot: 0, is_relay_up: true }, Step { job: 0, slot: 1, changes_time: true })
  endings = Ending.all.map(ending => Step { job: 0, slot: 0, ending })
  last = each([Step { job: 1, slot: 0 }] + endings)
  check_diary_after([first, changed, Step { ..changed, slot: each(0, 2) }, last])
}

test "a diary is right if a job comes back under any title and at any time, relay up or down" {
  set_time_limit(2m)
  sofa = Step { job: 0, slot: 0 }
  again = Step { job: 0, slot: each(0..5), renamed: each(0, 2), is_relay_up: each(true, false) }
  check_diary_after([Step { ..sofa, is_relay_up: true }, sofa, again])
}

test "a diary is right if a job is moved to a time that passes before its keeper hears of it" {
  changed = Step { job: 0, slot: 2, changes_time: true }
  check_diary_after([
    Step { job: 0, slot: 0, is_relay_up: true },
    changed,
    Step { ..changed, slot: 1, is_slow: true },
    Step { ..changed, slot: 4, is_slow: true },
  ])
}

test "a diary is right if two jobs have one title" {
  sofa = Step { job: 0, slot: 0 }
  check_diary_after([
    Step { ..sofa, is_relay_up: true },
    Step {
      ..sofa,
      slot: 2,
      changes_time: each(true, false),
      ending: each(:called_off, :done_early),
    },
    Step { ..sofa, job: 1, renamed: 0, is_relay_up: true },
  ])
}
