// The hours of the day that a chart shows.
import locale
import time { TimeOfDay }
import ../../share/span { minutes_a_day }
import ./calendar { Part }

// A chart runs from `first_hour` until midnight.
pub data Axis { first_hour: Int }

// The night is left out, unless one of `parts` is in it. Every second hour has a label, so the
// first is even.
pub fn Axis.around(parts: [Part]) -> Axis {
  earliest = parts.map(part => part.from).min() else minutes_a_day
  Axis { first_hour: (earliest / 120 * 2).clamp(0, 6) }
}

pub fn Axis.hour_count(self) -> Int { 24 - @first_hour }

pub fn Axis.labeled(self) -> List<Int> {
  List.filled_by(@hour_count() / 2, i => @first_hour + 2 * i)
}

// These two are percentages of the chart's length.
pub fn Axis.offset(self, clock: Int) -> F64 { @extent(@first_hour * 60, clock) }

pub fn Axis.extent(self, from: Int, until: Int) -> F64 {
  100.0 * F64(until - from) / F64(@hour_count() * 60)
}

pub fn hour_name(hour: Int) -> Text {
  locale.time(TimeOfDay.from_ms_since_midnight(hour * 3_600_000)).replace(":00", "")
}
