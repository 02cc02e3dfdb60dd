// The page and the emails give the same times, by the server's rules for the household's zone.
import test_tabs { BrowserTab, css }
import server/scenarios { Checkpoint, checkpoint, wait }
import ../share/job { Details }
import ./house { House, move_in, Resident }
import ./main { play }
import ./times_screen { type_in }
import ./timetable { hours }

with scenarios, test_tabs

// Measuring something makes a test run in Chromium, which has its own rules for time zones.
fn open_in_chromium(person: Resident, address: Str) -> BrowserTab {
  tab = person.client.open_tab(address)
  _ = tab.bounding_box(css("main"))
  tab
}

fn anns_subjects(since: Checkpoint) -> List<Text> {
  wait(20s)
  since.outgoing_calls("MAIL ann@example.com").map(it => it.header("subject"))
}

test "in Havana, the page agrees with the emails and with a job's hours" {
  play(() => {
    House { olga, ann, bo, .. } = move_in()
    olga.set_zone("America/Havana")
    for person in [ann, bo] {
      type_in(open_in_chromium(person, "/times"), "2027-03-02", "18:00", "21:00")
    }

    sofa = olga.list(Details { title: "Sofa", minutes: 60 })
    _ = olga.list(Details { title: "Shed", minutes: 60, hours: hours("18:00", "19:00") })
    (tab, since) = (open_in_chromium(olga, "/"), checkpoint())
    expect tab.texts(css("#suggested .when")) == List.filled(2, "Tomorrow, 6:00 PM – 7:00 PM")
    tab.click("Confirm: Sofa")
    expect anns_subjects(since)
      == ["You're helping with “Sofa” on Tuesday 2 March, 18:00 to 19:00 CDT"]

    later = checkpoint()
    tab.visit("/jobs/{sofa}/time")
    tab.type("Start", "18:30")
    tab.click("Save the new time")
    expect tab.texts(css("#status h2")) == ["Tomorrow, 6:30 PM – 7:30 PM"]
    expect anns_subjects(later) == ["New time: “Sofa” on Tuesday 2 March, 18:30 to 19:30 CDT"]
  })
}
