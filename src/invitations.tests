import tasks
import test_tabs { css }
import server/scenarios { anonymous, checkpoint, wait }
import ../share/job { Details }
import ./helpers/accounts { id_of, invited, mailed_code, signed_in }
import ./helpers/house { House, move_in_to_london, Resident }
import ./household
import ./jobs
import ./main { play }
import ./people
import ./reset

with scenarios, test_tabs

test "an invitation that's withdrawn can't be used" {
  play(() => {
    (organizer, since) = (signed_in("admin"), checkpoint())
    organizer.send(Server.people.invite("Ann", "ann@example.com"))
    code = mailed_code("Ann", since)
    tab = organizer.open_tab("/people")
    tab.click("Change Ann")
    tab.click("Withdraw the invitation")
    expect anonymous().send(Server.reset.set_password(code, "a-password")) fails _
    _ = invited("Ann")
  })
}

test "two housemates can't have the same name" {
  play(() => {
    _ = invited("Ann")
    expect signed_in("admin").send(Server.people.invite("ann ", "other@example.com")) fails e
      and e.message == "Someone here is already called Ann."
  })
}

// ## An address that already has an invitation

const family = "family@example.com"

// Olga invites Di, and Ann lists a piano that requires her. Returns the job's id, and Di's code.
fn invite_di(home: House) -> (Text, Text) {
  since = checkpoint()
  home.olga.client.send(Server.people.invite("Di", family))
  piano = Details { title: "Piano", required: [id_of(home.olga.client, "Di")] }
  (home.ann.list(piano), mailed_code("family", since))
}

// The names of those whom a job requires.
fn required(viewer: Resident, job_id: Str) -> List<Text> {
  ids = viewer.client.send(Server.jobs.to_edit(job_id)).required
  home = viewer.client.send(Server.household.home())
  (home.housemates + home.former_housemates).filter(it => ids.has(it.id)).map(it => Text(it.name))
}

test "a second person can't be invited at an address whose invitation is open" {
  play(() => {
    home = move_in_to_london()
    (piano, code) = invite_di(home)
    (tab, since) = (home.olga.client.open_tab("/people"), checkpoint())
    for address in [family, "Family@Example.com"] {
      tab.type("Their name", "Ed")
      tab.type("Their email", address)
      tab.click("Send the invitation")
      expect tab.texts(css(".field-error")) == ["Di has already been invited at this address."]
      expect tab.value("Their name") == "Ed" and tab.value("Their email") == address
    }

    wait(1m)
    expect since.outgoing_calls("MAIL").is_empty() and required(home.ann, piano) == ["Di"]
    anonymous().send(Server.reset.set_password(code, "a-password"))
    expect signed_in("family").send(Server.household.home()).me.name == "Di"
  })
}

test "inviting someone again sends a new link, and withdrawing their invitation frees the address" {
  play(() => {
    home = move_in_to_london()
    (piano, _) = invite_di(home)
    (tab, since) = (home.olga.client.open_tab("/people"), checkpoint())
    tab.click("Change Di")
    tab.click("Send a new link")
    wait(1m)
    expect since.outgoing_calls("MAIL {family}").size == 1
    home.olga.client.send(Server.people.invite("Di", family))
    wait(1m)
    expect since.outgoing_calls("MAIL {family}").size == 2
    expect tab.texts(css("td .name")) == ["Olga", "Ann", "Bo", "Cy", "Di"]

    tab.click("Change Di")
    tab.click("Withdraw the invitation")
    home.olga.client.send(Server.people.invite("Ed", family))
    wait(1m)
    expect tab.texts(css("td .name")) == ["Olga", "Ann", "Bo", "Cy", "Ed"]
    expect required(home.ann, piano) == ["Di"]
  })
}

test "an invitation holds its address once its link has expired, and keeps its first spelling" {
  play(() => {
    home = move_in_to_london()
    (piano, _) = invite_di(home)
    wait(each(1m, 192h))
    expect home.olga.refusal(Server.people.invite(each("Ed", "Ann"), "FAMILY@example.com"))
      == "Di has already been invited at this address."

    since = checkpoint()
    home.olga.client.send(Server.people.invite(" DI", "Family@Example.com"))
    wait(1m)
    expect since.outgoing_calls("MAIL").size == 1 and required(home.ann, piano) == ["Di"]
  })
}

test "of two people who are invited at one address at once, just one is added" {
  play(() => {
    (olga, names) = (move_in_to_london().olga, ["Di", "Ed"])
    simulate(only: [], () => {
      refusals = tasks.map_index(2, i => olga.refusal(Server.people.invite(names[i], family)))
      added = olga.client.send(Server.household.home()).housemates[4..].map(it => Text(it.name))
      expect added.size == 1
      expect refusals.filter_map(it => it)
        == ["{added[0]} has already been invited at this address."]
    })
  })
}
