import test_tabs { open_tab }
import server/scenarios
import ./helpers/accounts { joined, sign_in_by_form, signed_in }
import ./household
import ./main { play }
import ./people

test "signing in takes the right password, which its owner can change" with scenarios, test_tabs {
  play(() => {
    (_, tab) = (joined("ann"), open_tab("/"))
    sign_in_by_form(tab, "ann", "a-wrong-one")
    expect tab.is_visible("Those details don't match an account.")
    sign_in_by_form(tab, "ann", "a-password")
    tab.visit("/account")
    tab.type("Current password", "a-password")
    tab.type("New password", "another-password")
    tab.click("Change password")
    expect tab.is_visible("Your password has been changed.")
  })
}

test "a housemate changes their name, but not to another's" with scenarios, test_tabs {
  play(() => {
    (ann, _) = (joined("Ann"), joined("Bo"))
    tab = ann.open_tab("/account")
    tab.type("Your name", "bo")
    tab.click("Save your name")
    expect tab.is_visible("Someone here is already called Bo.")
    tab.type("Your name", "Annie")
    tab.click("Save your name")
    expect ann.send(Server.household.home()).me.name == "Annie"
  })
}

test "a name that would be drawn just like another's is taken" with scenarios {
  play(() => {
    ann = joined("Ann")
    signed_in("admin").send(Server.people.invite("Mary Jo", "mary@example.com"))
    expect ann.send(Server.account.rename(Edit.of("Ann", "Mary  Jo"))) fails e
      and e.message == "Someone here is already called Mary Jo."
  })
}

test "no space or invisible character makes a new name, but a letter or an accent does" {
  var db = State {}
  db.people.put("mary", Person { name: "Mary Jo" })
  for code in 0..0x10000 {
    added = Char.of(code) else continue
    if not unicode.is_default_ignorable(added) and not "{added}".is_blank() { continue }
    for name in ["{added}Mary Jo", "Mary {added}Jo", "Mary Jo{added}"] {
      expect namesake(db, "ann", name)?.name == "Mary Jo"
    }
  }

  for name in ["Mary Joe", "Mary Jó", "MaryJo"] { expect namesake(db, "ann", name) is none }
}
