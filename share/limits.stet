// The dates and hours that a job may be limited to. They're read off the calendar and the clock at
// home, so they belong to no time zone. A form shows the message that follows each `where`.
import time { Date, TimeOfDay }
import ./clock { clock_of, closing_clock_of }
import ./span { minutes_a_day }

// Both days are included.
pub data Dates { first: Date? = none, last: Date? = none }
  where are_in_order(first, last), "The last day can't be before the first."

fn are_in_order(first: Date?, last: Date?) -> Bool {
  (some(earlier), some(later)) = (first, last) else return true
  earlier.day_number() <= later.day_number()
}

pub table Weekday | label: Str {
  monday          | "Monday"
  tuesday         | "Tuesday"
  wednesday       | "Wednesday"
  thursday        | "Thursday"
  friday          | "Friday"
  saturday        | "Saturday"
  sunday          | "Sunday"
}

pub type Weekdays = List<Weekday> where it.size <= 7
pub type ClockTime = TimeOfDay where it.second == 0 and it.ms == 0, "Leave out the seconds."

// With no `days`, any day will do. With no `from` or `until`, the day opens or closes at midnight.
pub data Hours { days: Weekdays = [], from: ClockTime? = none, until: ClockTime? = none }
  where opening(from) < closing(until), "“Until” has to be later than “From”, or midnight."

// These two are in minutes from 0:00.
pub fn Hours.opens(self) -> Int { opening(@from) }
pub fn Hours.closes(self) -> Int { closing(@until) }

pub fn Hours.minutes(self) -> Int { @closes() - @opens() }

fn opening(from: ClockTime?) -> Int {
  if from is some(of_day) { clock_of(of_day) } else { 0 }
}

fn closing(until: ClockTime?) -> Int {
  if until is some(of_day) { closing_clock_of(of_day) } else { minutes_a_day }
}
