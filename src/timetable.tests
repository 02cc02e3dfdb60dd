import tzdata
import ../share/limits { Dates, Hours }
import ../share/span
import ./helpers/times { clock_time, during, hours, utc }

fn zone_named(name: Str) -> Zone { tzdata.load(name) else panic("not a zone") }

test "hours lose the time that the clocks skip, and have both passes of what they repeat" {
  london = zone_named("Europe/London")
  job = Details { title: "Gutters", hours: hours("01:30", "03:00") }
  expect allowed(job, london, during("03-27T12:00", "03-28T12:00"))
    == [during("03-28T01:00", "03-28T02:00")]
  expect allowed(job, london, during("10-30T12:00", "10-31T12:00"))
    == [during("10-31T00:30", "10-31T01:00"), during("10-31T01:30", "10-31T03:00")]
  expect broken_during(job, london, during("10-31T00:45", "10-31T01:45")) == :hours
}

test "days that follow each other are joined at midnight" {
  job = Details { title: "Tip", hours: hours("00:00", "00:00", [:sunday, :saturday]) }
  expect allowed(job, zone_named("Asia/Tokyo"), during("03-01T00:00", "03-10T00:00"))
    == [during("03-05T15:00", "03-07T15:00")]
}

type HalfHour = Int where 0 <= it < 48
type FewDays = Int where 0 <= it <= 3

test "the allowed minutes are those that the wall's calendar and clock allow" (
  days: Set<Weekday>,
  one: HalfHour,
  other: HalfHour,
  skipped: FewDays?,
  extra: FewDays?,
) {
  // Each of these has a change of the clocks, by an hour or half of one, and some at midnight.
  for (name, from) in [
    ("Europe/London", "03-26T09:07"),
    ("Europe/London", "10-29T23:00"),
    ("America/Santiago", "04-02T12:00"),
    ("America/Santiago", "09-03T12:00"),
    ("Australia/Lord_Howe", "04-02T00:00"),
  ] {
    (home, window) =
      (zone_named(name), Span { start: utc(from), end: utc(from) + 3 * minutes_a_day })
    today = home.to_local(moment_of(window.start)).date
    first = if skipped is some(count) { today.plus_days(count) } else { none }
    last = if extra is some(count) { (first else today).plus_days(count) } else { none }
    opens = clock_time("00:00").plus(30m * min(one, other))
    last_minute = clock_time("00:29").plus(30m * max(one, other))
    ticked = Weekday.all.filter(day => days.has(day))
    job = Details {
      title: "A job",
      dates: Dates { first, last },
      hours: Hours { days: ticked, from: opens, until: last_minute.plus(1m) },
    }

    found = allowed(job, home, window)
    expect are_apart(found) and span.within(found, window) == found
    for start in window.start..window.end {
      (wall, minute) = (home.to_local(moment_of(start)), Span { start, end: start + 1 })
      is_allowed = (first else wall.date) <= wall.date <= (last else wall.date)
        and (ticked.is_empty() or days.has(Weekday.all[wall.date.weekday() - 1]))
        and opens <= wall.time <= last_minute
      expect span.covers(found, minute) == is_allowed
      expect (broken_during(job, home, minute) is none) == is_allowed
    }
  }
}
