// The screens on a phone that's 360 pixels wide.
import calls { Edit }
import test_tabs { BrowserTab, css }
import server/scenarios
import ../share/job { Details }
import ./account
import ./crews
import ./helpers/bookings { book }
import ./helpers/house { House, move_in_to_london, Resident }
import ./helpers/setups { confirm_sofa }
import ./household { Settings }
import ./main { play }
import ./people

with scenarios, test_tabs

fn rename(person: Resident, name: Str) {
  saved = person.client.send(Server.household.home()).me.name
  _ = person.client.send(Server.account.rename(Edit.of(saved, Text(name))))
}

fn check_chart(tab: BrowserTab) {
  expect tab.bounding_boxes(css(".track")).all(day => day.width >= 180.0)

  // An hour's box is as wide as its words, so these can't be printed over each other.
  hours = tab.bounding_boxes(css(".axis small"))
  expect hours.size >= 3 and not tab.overflows_horizontally(css(".axis small"))
  for at in 1..hours.size { expect hours[at - 1].x + hours[at - 1].width < hours[at].x }
}

test "one long name leaves room for the day in “Who's free”" {
  play(() => {
    (home, id) = confirm_sofa()
    tab = home.olga.client.open_tab("/")
    tab.resize(360, 740)
    for name in ["María Fernanda Rodríguez García", "W".repeat(40)] {
      rename(home.cy, name)
      for address in ["/jobs/{id}", "/jobs/{id}/time", "/", "/done", "/people"] {
        tab.visit(address)
        if address.starts_with("/jobs") { check_chart(tab) }
        expect not tab.overflows_horizontally(css("html"))
      }
    }
  })
}

// A name that's cut short might be taken for another, so each has to be shown whole.
fn check_fit(tab: BrowserTab) {
  expect not tab.overflows_horizontally(
    css("html, dialog, .card, .person, .name, #later-days small")
  )
  (bar, links) =
    (tab.bounding_box(css(".shell > header")), tab.bounding_boxes(css(".shell > header a")))
  expect links[0].height <= bar.height
  for at, link in links { expect not links[..at].any(other => other.overlaps(link)) }
  if tab.count(css(".track")) > 0 { check_chart(tab) }
}

// Each name is `stem` and one more letter. Returns the ids of a job that's confirmed, one that's
// suggested and has lost a crew, and one that's waiting. Another is done.
fn fill_with_names(home: House, stem: Str) -> List<Text> {
  House { olga, ann, bo, cy } = home
  for (person, last) in [(olga, "O"), (ann, "A"), (bo, "B"), (cy, "C")] {
    rename(person, "{stem}{last}")
  }

  saved = olga.client.send(Server.household.home()).settings
  renamed = Settings { ..saved, name: "{stem}H" }
  _ = olga.client.send(Server.household.configure(Edit.of(saved, renamed)))
  olga.client.send(Server.people.invite("{stem}D", "{"w".repeat(60)}@example.com"))
  for person in [ann, bo] {
    person.offer(:tue, "04:00", "21:00")
    person.offer(:sat, "10:00", "14:00")
  }

  job = Details { title: "{stem}{stem}", required: [ann.id] }
  ann.client.send(Server.crews.mark_done(book(olga, job)))
  (confirmed, dropped) = (book(olga, job), book(olga, job))
  bo.client.send(Server.crews.drop_out(dropped))
  waiting = bo.list(Details { ..job, required: [olga.id], after: [confirmed.value.job_id] })
  [confirmed.value.job_id, dropped.value.job_id, waiting]
}

test "whatever anyone or anything is called, every screen fits, and shows each name whole" {
  set_time_limit(5m)
  stem = each("A", "W".repeat(39), "María de los Ángeles Fernández García ", "家".repeat(39))
  play(() => {
    home = move_in_to_london()
    ids = fill_with_names(home, stem)
    tab = home.olga.client.open_tab("/")
    screens: List<Text> = ["/", "/times", "/done", "/people", "/account", "/jobs/new"]
    forms: List<Text> = ["/jobs/{ids[0]}/time", "/jobs/{ids[2]}/edit"]
    for address in screens + forms + ids.map(id => "/jobs/{id}") {
      tab.visit(address)
      for width in [1280, 900, 760, 360] {
        tab.resize(width, 740)
        check_fit(tab)
      }
    }

    // A refusal and a question have names in them too.
    tab.visit("/people")
    tab.type("Their name", "{stem}A")
    tab.type("Their email", "ed@example.com")
    tab.click("Send the invitation")
    tab.click("Change {stem}A")
    tab.click("Move out…")
    expect tab.count(css(".field-error")) == 1 and tab.count(css("dialog")) == 1
    check_fit(tab)
  })
}
