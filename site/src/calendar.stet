// Turns the server's minutes into days and clock times at home, and those into words.
import locale
import time { Date, TimeOfDay }
import zone { LocalTime, Offset, Zone }
import ../../share/span { Minute, minute_of, minutes_a_day, moment_of, Span }
import ../../src/household { Home }
import ./device

// `zone` has the server's rules. It's none until the household has chosen one, and the device's
// clock is the best guess until then.
pub data Calendar { zone: Zone?, now: Minute }

// This reads the zone's rules, so each screen calls it once, in a live value, and passes it down.
pub fn Calendar.parse(home: Home) -> Calendar {
  rules = zone.parse_tzif(home.zone_rules) else panic("the server sends a zone that it has read")
  Calendar { zone: if home.is_set_up { rules } else { none }, now: home.now }
}

// How far the clock at home is ahead of UTC.
fn Calendar.offset_at(self, minute: Minute) -> Duration {
  home = @zone else return device.offset_at(moment_of(minute))
  1s * home.offset_at(moment_of(minute)).seconds
}

// Whether the device's clock differs from the one at home.
pub fn Calendar.is_away(self) -> Bool { @offset_at(@now) != device.offset_at(moment_of(@now)) }

// Returns the moment at which a clock in UTC would show what the one at home does.
fn Calendar.on_the_wall(self, minute: Minute) -> Moment { moment_of(minute) + @offset_at(minute) }

fn Calendar.moment_at(self, day: Date, of_day: TimeOfDay) -> Moment {
  home = @zone else return device.moment_at(day, of_day)
  match home.to_moment(LocalTime { date: day, time: of_day }) {
    :unique(moment) | :ambiguous(moment, _) | :skipped(_, moment) => moment
  }
}

pub fn Calendar.date_of(self, minute: Minute) -> Date { time.date(@on_the_wall(minute)) }
pub fn Calendar.today(self) -> Date { @date_of(@now) }

pub fn Calendar.time_of_day(self, minute: Minute) -> TimeOfDay {
  time.time_of_day(@on_the_wall(minute))
}

// A `clock` is what the clock shows, in minutes from 0:00. From 24:00 on, it's in the next day.
pub fn Calendar.minute_at(self, date: Date, clock: Int) -> Minute {
  day = add_days(date, clock / minutes_a_day)
  of_day = TimeOfDay.from_ms_since_midnight(clock * 60_000)
  var minute = minute_of(@moment_at(day, of_day))

  // If the clocks skip from 2:00 to 3:00, `moment_at` takes 2:30 for 3:30. It has passed by 3:00.
  while minute > 0 and @on_the_wall(minute - 1) >= day.at(of_day) { minute -= 1 }
  minute
}

// This is none if the clocks skip all of that time.
pub fn Calendar.span_at(self, date: Date, from: Int, until: Int) -> Span? {
  Span.of(@minute_at(date, from), @minute_at(date, until))
}

// Where a span lies on one day's clock.
pub data Part { key start: Minute, span: Span, from: Int, until: Int }

pub fn Calendar.parts_on(self, date: Date, spans: [Span]) -> List<Part> {
  day = @span_at(date, 0, minutes_a_day) else return []
  span.within(spans, day).map(part => {
    from = (@on_the_wall(part.start) - date.start_of_day()) / 1m
    until = (@on_the_wall(part.end) - date.start_of_day()) / 1m

    // When the clocks go back, a short span can seem to end before it starts.
    Part { start: part.start, span: part, from, until: max(until, from + 1) }
  })
}

pub fn add_days(date: Date, count: Int) -> Date {
  date.plus_days(count) else panic("the year 10000 is a long way off")
}

// ## Words

pub fn length(minutes: Int) -> Text {
  match (minutes / 60, minutes % 60) {
    (0, rest) => "{rest} min"
    (hours, 0) => "{hours} h"
    (hours, rest) => "{hours} h {rest} min"
  }
}

pub fn Calendar.day_name(self, date: Date) -> Text {
  match time.days_between(@today(), date) {
    0 => "Today"
    1 => "Tomorrow"
    else => "{locale.date(date, style: :short_weekday)}, {locale.date(date, style: :month_and_day)}"
  }
}

// For a date that may be in any year.
pub fn Calendar.date_name(self, date: Date) -> Text {
  rest = locale.date(date, style: if date.year == @today().year { :month_and_day } else { :medium })
  "{locale.date(date, style: :short_weekday)}, {rest}"
}

pub fn Calendar.time(self, minute: Minute) -> Text { locale.time(@time_of_day(minute)) }

fn Calendar.day_and_time(self, minute: Minute) -> Text {
  "{@day_name(@date_of(minute))}, {@time(minute)}"
}

// ## A span in words
//
// A `when` begins with the span's day. `times` is for where that's already shown, so it only names
// the day if the span has more than one.

pub fn Calendar.free_when(self, span: Span) -> Text { @ends_with_day(span).joined() }
pub fn Calendar.free_times(self, span: Span) -> Text { @ends(span).joined() }

pub fn Calendar.job_when(self, span: Span) -> Text { @labeled(@ends_with_day(span), span).joined() }
pub fn Calendar.job_times(self, span: Span) -> Text { @labeled(@ends(span), span).joined() }

data Ends { from: Text, until: Text }

fn Ends.joined(self) -> Text { "{@from} – {@until}" }

fn Calendar.ends(self, span: Span) -> Ends {
  if not @is_in_one_day(span) { return @ends_with_day(span) }
  Ends { from: @time(span.start), until: @time(span.end) }
}

fn Calendar.ends_with_day(self, span: Span) -> Ends {
  until = if @is_in_one_day(span) { @time(span.end) } else { @day_and_time(span.end) }
  Ends { from: @day_and_time(span.start), until }
}

// A span that ends at midnight has no minute in the next day.
fn Calendar.is_in_one_day(self, span: Span) -> Bool {
  @date_of(span.end - 1) == @date_of(span.start)
}

// If the clocks change during a job, each end is labeled, or its start and length would be unclear.
fn Calendar.labeled(self, take ends: Ends, span: Span) -> Ends {
  if @offset_at(span.start) == @offset_at(span.end) { return ends }
  Ends { from: "{ends.from} {@label(span.start)}", until: "{ends.until} {@label(span.end)}" }
}

// Which clock a time is on, as in "BST". The device doesn't name its own.
fn Calendar.label(self, minute: Minute) -> Text {
  if @zone is some(home) { return home.offset_at(moment_of(minute)).name }
  Offset { seconds: @offset_at(minute) / 1s, name: "" }.format("UTC%:z", moment_of(minute))
}
