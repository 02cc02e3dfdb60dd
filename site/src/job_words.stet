// The sentences that describe a job.
import locale
import time { TimeOfDay }
import ../../share/job { Booking, Details }
import ../../share/limits { Dates, Hours, Weekday }
import ../../share/span { minutes_a_day }
import ../../src/board { Card }
import ../../src/household { Home }
import ../../src/order { JobName }
import ../../src/outlook { Obstacle }
import ../../src/state { Setback }
import ./calendar { Calendar, length }
import ./names { name_of, names_of }

pub fn needs(home: Home, job: Details) -> Text {
  required = if job.required.is_empty() { "" } else { " · needs {names_of(home, job.required)}" }
  "{length(job.minutes)} · {job.crew_size} people{required}"
}

// This is empty if the job has none.
pub fn limits_of(home: Home, calendar: Calendar, card: Card) -> Text {
  job = card.details
  var parts =
    [dates(calendar, job.dates), days(job.hours.days), hours(job.hours)].filter_map(it => it)
  if not parts.is_empty() and not home.is_set_up { parts.push("UTC") }
  if not card.earlier.is_empty() { parts.push("After {all_quoted(card.earlier)}") }
  parts.join(" · ")
}

fn dates(calendar: Calendar, allowed: Dates) -> Text? {
  match (allowed.first, allowed.last) {
    (some(first), some(last)) if first == last => "Only on {calendar.date_name(first)}"
    (some(first), some(last)) => "From {calendar.date_name(first)} to {calendar.date_name(last)}"
    (some(first), none) => "On or after {calendar.date_name(first)}"
    (none, some(last)) => "On or before {calendar.date_name(last)}"
    (none, none) => none
  }
}

fn days(allowed: [Weekday]) -> Text? {
  if allowed.is_empty() { return none }
  locale.list(Weekday.all.filter(day => allowed.has(day)).map(day => "{day.label}s"))
}

fn hours(allowed: Hours) -> Text? {
  if allowed.minutes() == minutes_a_day { return none }
  "Between {clock_name(allowed.opens())} and {clock_name(allowed.closes())}"
}

fn clock_name(clock: Int) -> Text {
  if clock % minutes_a_day == 0 { return "midnight" }
  locale.time(TimeOfDay.from_ms_since_midnight(clock * 60_000))
}

pub fn choice_of_crew(home: Home, job: Details, booking: Booking) -> Text {
  picked = booking.crew.filter(id => not job.required.has(id))
  var reasons = List<Text>()
  if not job.required.is_empty() {
    reasons.push("{names_of(home, job.required)} must be there.")
  }

  if not picked.is_empty() {
    reasons.push("Nobody else who's free then has helped less than {names_of(home, picked)}.")
  }

  reasons.join(" ")
}

// The headings that jobs with no time come under.
pub table Holdup | title: Str {
  hands          | "Short of hands"
  other_jobs     | "Waiting for other jobs"
  too_late       | "Out of time"
}

pub fn holdup(in_the_way: Obstacle) -> Holdup {
  match in_the_way {
    :last_day_passed => :too_late
    :waiting_for(_) => :other_jobs
    else => :hands
  }
}

pub fn obstacle(home: Home, job: Details, in_the_way: Obstacle) -> Text {
  time = length(job.minutes)
  match in_the_way {
    :last_day_passed => "Its last day has passed."
    :waiting_for(titles) => "It's waiting for {all_quoted(titles)}."
    :outside_limits => "A crew is free, but only outside its limits."
    :moved_out(id) => "It needs {name_of(home, id)}, who has moved out."
    :too_few_housemates(count) => "It takes {job.crew_size} people, and the household has {count}."
    :never_free(id) if id == home.me.id => "It needs you, and you don't have {time} free yet."
    :never_free(id) => "It needs {name_of(home, id)}, who doesn't have {time} free yet."
    :too_few_free(0) => "Nobody has {time} free yet."
    :too_few_free(count) =>
      "Only {count.with_noun("person has", "people have")} {time} free so far."
    :never_together => "Enough people have {time} free, but not at the same time."
  }
}

pub fn setback(home: Home, calendar: Calendar, last: Setback) -> Text {
  (name, when) = (name_of(home, last.person), calendar.job_when(last.span))
  match last.reason {
    :called_off => "{name} called off the last crew ({when})."
    :dropped_out => "{name} dropped out of the last crew ({when})."
    :moved_out => "{name} was in the last crew ({when}), and has moved out."
    :missed => "The last try didn't happen ({when})."
    :waited_on(title) =>
      "The last crew ({when}) was called off: it was waiting on “{title}”, which lost its own."
  }
}

// Adds the later jobs that would lose their crews to what a question says.
pub fn with_going(detail: Str, going: [JobName]) -> Text {
  titles = all_quoted(going.map(job => job.title))
  match going.size {
    0 => detail
    1 => "{detail} {titles} has to come afterward, so its crew is called off too."
    else => "{detail} {titles} have to come afterward, so their crews are called off too."
  }
}

pub fn overlap(rivals: [Text]) -> Text {
  var named = rivals[..min(rivals.size, 3)].map(quoted)
  if rivals.size > named.size { named.push("{rivals.size - named.size} more") }
  "Overlaps with {locale.list(named)}, and wants some of the same people."
}

fn quoted(title: Text) -> Text { "“{title}”" }
fn all_quoted(titles: [Text]) -> Text { locale.list(titles.map(quoted)) }
