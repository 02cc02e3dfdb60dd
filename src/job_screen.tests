import test_tabs { BrowserTab, css }
import server/scenarios { wait }
import ../share/job { Details }
import ./helpers/bookings { book }
import ./helpers/house { House, move_in }
import ./main { play }

with scenarios, test_tabs

const sofa = Details { title: "Sofa", minutes: 90 }

test "the organizer sees why a crew was picked, and confirms a later day instead" {
  play(() => {
    House { olga, ann, bo, cy } = move_in()
    for person in [ann, bo] { person.offer(:tue, "10:00", "12:00") }
    for person in [bo, cy] { person.offer(:sat, "14:00", "18:00") }
    tab = olga.client.open_tab("/jobs/{ann.list(Details { ..sofa, required: [bo.id] })}")
    expect tab.is_visible("1 h 30 min · 2 people · needs Bo · listed by Ann")
    expect tab.texts(css("#status h2")) == ["Tomorrow, 10:00 AM – 11:30 AM"]
    expect tab.is_visible("Bo must be there. Nobody else who's free then has helped less than Ann.")
    expect tab.texts(css("#later-days li div")) == ["Sat, Mar 6, 2:00 PM – 3:30 PM Bo and Cy"]

    tab.click(css("#later-days button"))
    expect tab.texts(css("#status .badge")) == ["Confirmed"] and not tab.is_visible("Edit")
    expect tab.texts(css("#status h2")) == ["Sat, Mar 6, 2:00 PM – 3:30 PM"]
    expect tab.texts(css("#status .name")) == ["Bo", "Cy"]
  })
}

test "removing a job, or marking it done, leads back to the list" {
  play(() => {
    House { olga, ann, bo, .. } = move_in()
    address = "/jobs/{ann.list(sofa)}"
    expect not bo.client.open_tab(address).is_visible("Remove")
    tab = ann.client.open_tab(address)
    tab.click("Remove")
    tab.click("Remove it")
    expect tab.address() == "/" and tab.is_visible("Nothing needs doing")
    tab.visit(address)
    expect tab.is_visible("That job is no longer on the list.")

    for person in [ann, bo] { person.offer(:tue, "10:00", "12:00") }
    tab.visit("/jobs/{book(olga, sofa).value.job_id}")
    tab.click("Mark done: Sofa")
    tab.click("Yes, it's done")
    expect tab.address() == "/" and tab.is_visible("Nothing needs doing")
  })
}

// Measures the bars in someone's row, as hours on a track that runs from 6:00 to midnight.
fn bars(tab: BrowserTab, name: Str, kind: Str) -> List<Text> {
  row = "[aria-label=\"{name}'s day\"]"
  track = tab.bounding_box(css(row))
  tab.bounding_boxes(css("{row} .{kind}")).map(bar => {
    from = 6.0 + 18.0 * (bar.x - track.x) / track.width
    "{from.to_fixed(1)} to {(from + 18.0 * bar.width / track.width).to_fixed(1)}"
  })
}

test "the chart draws each person's free times and jobs where they belong" {
  play(() => {
    House { olga, ann, bo, cy } = move_in()
    ann.offer(:tue, "09:00", "18:00")
    bo.offer(:tue, "10:30", "12:00")
    cy.offer(:tue, "11:00", "15:00")
    cy.offer(:wed, "19:00", "21:00")
    _ = book(olga, sofa)
    tab = ann.client.open_tab("/jobs/{ann.list(Details { title: "Rug", minutes: 60 })}")
    expect bars(tab, "Ann", "free") == ["9.0 to 18.0"]
    expect bars(tab, "Ann", "booked") == ["10.5 to 12.0"]
    expect bars(tab, "Cy", "wanted") == ["12.0 to 13.0"]
    expect tab.count(css(".track .booked")) == 2 and tab.count(css(".track .wanted")) == 2

    tab.click("Later day")
    expect bars(tab, "Cy", "free") == ["19.0 to 21.0"] and tab.count(css(".track div")) == 1
  })
}

test "the keyboard can find out just when a housemate is free" {
  play(() => {
    House { ann, bo, .. } = move_in()
    bo.offer(:tue, "10:10", "12:20")
    tab = ann.client.open_tab("/jobs/{ann.list(Details { ..sofa, crew_size: 3 })}")
    tab.press_in("Later day", "enter")
    tab.press("tab")
    wait(1s)
    expect tab.texts(css("[role=tooltip]")) == ["Free, 10:10 AM – 12:20 PM"]
  })
}

test "on every screen, whatever has a tooltip can take the focus" {
  play(() => {
    House { olga, ann, .. } = move_in()
    for person in [olga, ann] { person.offer(:tue, "10:00", "12:00") }
    id = book(olga, sofa).value.job_id
    tab = olga.client.open_tab("/")
    for address in ["/", "/times", "/done", "/people", "/account", "/jobs/new", "/jobs/{id}"] {
      tab.visit(address)
      expect tab.count(css(`[data-tip]:not(button):not(a):not([tabindex="0"])`)) == 0
    }
  })
}
