import calls { Edit }
import test_tabs { BrowserTab, css }
import server/scenarios
import ../share/span { minutes_a_day }
import ./house { at, between, move_in, resident }
import ./household { Settings }
import ./main { play }

with scenarios, test_tabs

fn add_by_form(tab: BrowserTab, day: Str, from: Str, until: Str) {
  tab.type("Day", day)
  tab.type("From", from)
  tab.type("Until", until)
  tab.click("Add")
}

test "a housemate adds free times, sees only their own listed, and withdraws one" {
  play(() => {
    resident("Bo").offer(:wed, "08:00", "09:00")
    ann = resident("Ann")
    tab = ann.client.open_tab("/times")
    expect tab.is_visible("You haven't marked any times.")
    add_by_form(tab, "2027-03-06", "22:00", "00:00")
    add_by_form(tab, "2027-03-02", "10:15", "13:00")
    expect tab.texts(css("#my-times li div"))
      == ["Tomorrow 10:15 AM – 1:00 PM", "Sat, Mar 6 10:00 PM – 12:00 AM"]
    tab.click(css("#my-times li:last-child button"))
    expect ann.free() == [between(:tue, "10:15", "13:00")]
  })
}

test "a time that's backward, or has passed, is explained" {
  play(() => {
    ann = resident("Ann")
    tab = ann.client.open_tab("/times")
    add_by_form(tab, "2027-03-02", "14:00", "13:00")
    expect tab.is_visible("End later than you start.")
    add_by_form(tab, "2027-02-27", "12:00", "13:00")
    expect tab.is_visible("That time has already passed.")
    expect ann.free().is_empty()
  })
}

test "a weekly time is in the household's zone, and keeps its hour when the clocks change" {
  play(() => {
    olga = move_in().olga
    saved = olga.client.send(Server.household.home()).settings
    in_new_york = Settings { ..saved, zone: "America/New_York" }
    _ = olga.client.send(Server.household.configure(Edit.of(saved, in_new_york)))
    tab = olga.client.open_tab("/times")
    tab.type("Repeat", "four_weeks")
    add_by_form(tab, "2027-03-06", "10:00", "12:00")

    // New York's clocks go forward on March 14.
    (winter, summer, week) = (at(:sat, "15:00"), at(:sat, "14:00"), 7 * minutes_a_day)
    expect olga.free().map(it => it.start)
      == [winter, winter + week, summer + 2 * week, summer + 3 * week]
    tab.click("Later week")
    tab.click("Later week")
    expect tab.texts(css("#my-times li div")) == ["Sat, Mar 20 10:00 AM – 12:00 PM"]
  })
}

test "a time for every weekday leaves out weekends, and today's if that has passed" {
  play(() => {
    ann = resident("Ann")
    tab = ann.client.open_tab("/times")
    tab.type("Repeat", "weekdays")
    add_by_form(tab, "2027-03-01", "07:00", "08:00")
    expect ann.free().size == 19 and ann.free()[0] == between(:tue, "07:00", "08:00")
    expect tab.count(css("#my-times li")) == 4
  })
}
