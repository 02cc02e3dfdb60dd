// A `clock` is what the clock on the wall shows, in minutes from 0:00.
import time { TimeOfDay }
import ./span { minutes_a_day }

pub fn clock_of(of_day: TimeOfDay) -> Int { of_day.hour * 60 + of_day.minute }

// For the end of a stretch of time, where 00:00 is the midnight that closes the day.
pub fn closing_clock_of(until: TimeOfDay) -> Int {
  if clock_of(until) == 0 { minutes_a_day } else { clock_of(until) }
}
