// The screens on a phone that's 360 pixels wide.
import calls { Edit }
import test_tabs { BrowserTab, css }
import server/scenarios
import ./account
import ./changing_time { confirm_sofa }
import ./house { Resident }
import ./household
import ./main { play }

with scenarios, test_tabs

fn rename(person: Resident, name: Str) {
  saved = person.client.send(Server.household.home()).me.name
  _ = person.client.send(Server.account.rename(Edit.of(saved, Text(name))))
}

fn check_chart(tab: BrowserTab) {
  expect tab.bounding_boxes(css(".track")).all(day => day.width >= 180.0)

  // An hour's box is as wide as its words, so these can't be printed over each other.
  hours = tab.bounding_boxes(css(".axis small"))
  expect hours.size >= 3 and not tab.overflows_horizontally(css(".axis small"))
  for at in 1..hours.size { expect hours[at - 1].x + hours[at - 1].width < hours[at].x }
}

test "one long name leaves room for the day in “Who's free”" {
  play(() => {
    (home, id) = confirm_sofa()
    tab = home.olga.client.open_tab("/")
    tab.resize(360, 740)
    for name in ["María Fernanda Rodríguez García", "W".repeat(40)] {
      rename(home.cy, name)
      for address in ["/jobs/{id}", "/jobs/{id}/time", "/", "/done", "/people"] {
        tab.visit(address)
        if address.starts_with("/jobs") { check_chart(tab) }
        expect not tab.overflows_horizontally(css("html"))
      }
    }
  })
}
