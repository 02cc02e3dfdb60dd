// Short ways to write a time in a test.
import time { Date, TimeOfDay }
import server/scenarios { wait }
import ../../share/limits { ClockTime, Hours, Weekday }
import ../../share/span { Minute, minute_of, minutes_a_day, moment_of, Span }

// The first week of a scene, which starts on Monday, March 1, 2027, just after 09:00 UTC.
pub type Day = mon | tue | wed | thu | fri | sat | sun

// `clock` is a time in UTC, such as "18:30".
pub fn at(day: Day, clock: Str) -> Minute {
  monday = time.parse("2027-03-01T{clock}:00Z") else panic("not a time")
  minute_of(monday) + Int(day) * minutes_a_day
}

pub fn between(day: Day, from: Str, until: Str) -> Span {
  Span { start: at(day, from), end: at(day, until) }
}

pub fn wait_until(day: Day, clock: Str) { wait(moment_of(at(day, clock)) - Clock.now()) }

// `when` is in 2027, in UTC, as in "03-28T08:00".
pub fn utc(when: Str) -> Minute {
  minute_of(time.parse("2027-{when}:00Z") else panic("not a time"))
}

pub fn during(from: Str, until: Str) -> Span { Span { start: utc(from), end: utc(until) } }

pub fn march(day: Int) -> Date { Date { year: 2027, month: 3, day } }

pub fn hours(from: Str, until: Str, days: List<Weekday> = []) -> Hours {
  Hours { days, from: clock_time(from), until: clock_time(until) }
}

pub fn clock_time(clock: Str) -> ClockTime { TimeOfDay.parse(clock) else panic("not a time") }
