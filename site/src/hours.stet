// The hours of the day that a chart shows.
import locale
import time { TimeOfDay }
import ../../share/span { minutes_a_day }
import ./calendar { Part }

// A chart runs from the hour `first` until midnight.
pub data Hours { first: Int }

// The night is left out, unless one of `parts` is in it. Every second hour has a label, so the
// first is even.
pub fn Hours.around(parts: [Part]) -> Hours {
  earliest = parts.map(part => part.from).min() else minutes_a_day
  Hours { first: (earliest / 120 * 2).clamp(0, 6) }
}

pub fn Hours.count(self) -> Int { 24 - @first }
pub fn Hours.labeled(self) -> List<Int> { List.filled_by(@count() / 2, i => @first + 2 * i) }

// These two are percentages of the chart's length.
pub fn Hours.offset(self, clock: Int) -> F64 { @extent(@first * 60, clock) }

pub fn Hours.extent(self, from: Int, until: Int) -> F64 {
  100.0 * F64(until - from) / F64(@count() * 60)
}

pub fn hour_name(hour: Int) -> Text {
  locale.time(TimeOfDay.from_ms_since_midnight(hour * 3_600_000)).replace(":00", "")
}
