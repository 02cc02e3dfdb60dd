// The device's own clock. A browser's rules for a time zone may differ from the server's, so no
// other module may ask it about one, and nothing here takes a zone's name.
import locale
import time { Date, TimeOfDay }

// How far it's ahead of UTC.
pub fn offset_at(moment: Moment) -> Duration { locale.utc_offset(moment) else 0s }

// A time that it repeats is taken the first time, and one that it skips moves forward.
pub fn moment_at(day: Date, of_day: TimeOfDay) -> Moment {
  locale.moment_at(day, of_day) else day.at(of_day)
}
