import test_tabs { css, open_blank_tab, open_tab }
import server/scenarios
import ./helpers/accounts { joined, sign_in_by_form, signed_in }
import ./main { play }

test "a server with no settings starts, and says how to add an organizer"
    with scenarios, test_tabs {
  scenarios.run(main.main, () => { expect open_tab("/").has_text(css(".alert"), "ADMIN_EMAIL") })
}

test "the organizer names the household, and is offered their device's time zone"
    with scenarios, test_tabs {
  play(() => {
    tab = open_blank_tab()
    tab.set_time_zone("Europe/Lisbon")
    tab.visit("/people")
    sign_in_by_form(tab, "admin", "a-password")
    tab.type("Household's name", "Alder Road")
    tab.click("Save the household")
    expect joined("Ann").send(Server.household.home()).settings
      == Settings { name: "Alder Road", zone: "Europe/Lisbon" }
  })
}

test "a time zone has to be a real one" with scenarios {
  play(() => {
    organizer = signed_in("admin")
    saved = organizer.send(Server.household.home()).settings
    change = Edit.of(saved, Settings { ..saved, zone: "Mars/Olympus" })
    expect organizer.send(Server.household.configure(change)) fails e
      and e.message == "Choose a time zone from the list."
  })
}
