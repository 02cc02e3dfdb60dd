// Works the screen My free times, and measures its calendar.
import test_tabs { BrowserTab, css }
import ./times { Day }

pub fn type_in(tab: BrowserTab, day: Str, from: Str, until: Str, button: Str = "I'm free") {
  tab.type("Day", day)
  tab.type("From", from)
  tab.type("Until", until)
  tab.click(button)
}

// The grid runs from 6:00 to midnight, and its first column is today, a Monday.
fn point_at(tab: BrowserTab, day: Day, hour: F64) {
  grid = tab.bounding_box(css(".surface"))
  tab.point_at(
    css(".surface"),
    grid.width * (F64(Int(day)) + 0.5) / 7.0,
    grid.height * (hour - 6.0) / 18.0,
  )
}

pub fn paint(tab: BrowserTab, first_day: Day, first_hour: F64, last_day: Day, last_hour: F64) {
  point_at(tab, first_day, first_hour)
  tab.pointer_down()
  point_at(tab, last_day, last_hour)
  tab.pointer_up()
}

// Measures each block of one kind, as a day and hours.
pub fn blocks(tab: BrowserTab, kind: Str) -> List<Text> {
  grid = tab.bounding_box(css(".surface"))
  tab.bounding_boxes(css(".surface .{kind}")).map(block => {
    day = Day.all[(7.0 * (block.x + 5.0 - grid.x) / grid.width).floor().to_int_clamped(0, 6)]
    from = 6.0 + 18.0 * (block.y - grid.y) / grid.height
    "{day.name} {from.to_fixed(1)} to {(from + 18.0 * block.height / grid.height).to_fixed(1)}"
  })
}
