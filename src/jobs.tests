import test_tabs { css }
import server/scenarios { wait }
import ./board
import ./helpers/house { House, move_in, resident }
import ./main { play }
import ./people

with scenarios

test "a housemate lists a job that requires someone, and then edits it" with test_tabs {
  play(() => {
    (ann, bo) = (resident("Ann"), resident("Bo"))
    tab = ann.client.open_tab("/jobs/new")
    tab.type("What needs doing?", "Move the sofa")
    tab.type("Minutes it takes", "45")
    tab.type("People it takes", "3")
    tab.click("Bo")
    tab.click("List the job")
    id = Text(tab.address().strip_prefix("/jobs/") else "")
    listed = Details { title: "Move the sofa", minutes: 45, crew_size: 3, required: [bo.id] }
    expect ann.client.send(Server.jobs.to_edit(id)) == listed

    tab.visit("/jobs/{id}/edit")
    tab.click("Bo")
    tab.click("Save")
    expect ann.client.send(Server.jobs.to_edit(id)) == Details { ..listed, required: [] }
  })
}

test "a job for one, or with too many required, is explained" with test_tabs {
  play(() => {
    tab = move_in().ann.client.open_tab("/jobs/new")
    tab.type("What needs doing?", "Move the sofa")
    tab.type("People it takes", "1")
    tab.click("List the job")
    expect tab.is_visible("A job takes from 2 to 20 people.")
    tab.type("People it takes", "2")
    for name in ["Olga", "Bo", "Cy"] { tab.click(name) }
    tab.click("List the job")
    expect tab.has_text(css("form"), "More people must be there than the job takes.")
  })
}

test "a job is listed once, whatever the network does" with test_tabs {
  play(() => {
    ann = resident("Ann")
    tab = ann.client.open_tab("/jobs/new")
    tab.type("What needs doing?", "Move the sofa")
    tab.set_network(each(:lost_request(1), :lost_reply(1), :repeat(5s)))
    tab.click("List the job")
    wait(45s)
    expect ann.client.send(Server.board.cards()).size == 1
  })
}

test "only whoever listed a job, or an organizer, can edit or remove it, and only as they saw it" {
  play(() => {
    House { olga, ann, bo, .. } = move_in()
    (sofa, piano) = (Details { title: "Sofa" }, Details { title: "Piano" })
    id = ann.list(sofa)
    (change, removal) =
      (Server.jobs.update(id, Edit.of(sofa, piano)), Seen.of(Listing { id, details: sofa }))
    expect bo.client.send(change) fails e and e.kind is :forbidden
    expect bo.client.send(Server.jobs.remove(removal)) fails e
      and e.message == "Only whoever listed this job, or an organizer, can change it."

    _ = olga.client.send(change)
    expect ann.client.send(Server.jobs.remove(removal)) fails e and e.code == "changed_elsewhere"
    ann.client.send(Server.jobs.remove(Seen.of(Listing { id, details: piano })))
    expect olga.client.send(change) fails e and e.message == "That job is no longer on the list."
  })
}

test "a job can't require a stranger, or someone who has moved out" {
  play(() => {
    House { olga, ann, bo, .. } = move_in()
    olga.client.send(Server.people.move_out(bo.id))
    expect ann.list(Details { title: "Sofa", required: [bo.id] }) fails e
      and e.message == "Bo has moved out."
    expect ann.list(Details { title: "Sofa", required: ["nobody"] }) fails e
      and e.message == "That person isn't in this household."
  })
}

test "someone who moves out while they're ticked in a new job can be unticked" with test_tabs {
  play(() => {
    House { olga, ann, cy, .. } = move_in()
    tab = ann.client.open_tab("/jobs/new")
    tab.type("What needs doing?", "Piano")
    tab.click("Cy")
    olga.client.send(Server.people.move_out(cy.id))
    wait(5s)
    tab.click("List the job")
    expect tab.is_visible("Cy has moved out.")
    tab.click("Cy")
    tab.click("List the job")
    expect ann.client.send(Server.board.cards()).map(it => it.details)
      == [Details { title: "Piano" }]
  })
}

test "a job's form has a ticked box for everyone that it would require, whoever moves out"
    with test_tabs {
  play(() => {
    House { olga, ann, bo, cy } = move_in()
    id = ann.list(Details { title: "Sofa", required: [bo.id] })
    (address, ticked) = each(("/jobs/{id}/edit", "Cy"), ("/jobs/new", "Bo Cy"))
    tab = olga.client.open_tab(address)
    for name in ticked.words() { tab.click(name) }
    leaver = each(ann.id, bo.id, cy.id)
    olga.client.send(Server.people.move_out(leaver))
    wait(5s)
    expect tab.count(css(".choices input")) == if leaver == ann.id { 3 } else { 4 }
    expect tab.is_checked("Bo") and tab.is_checked("Cy")
  })
}

test "the list holds 100 jobs" {
  play(() => {
    ann = resident("Ann")
    for _ in 0..100 { _ = ann.list(Details { title: "Sofa" }) }
    expect ann.list(Details { title: "Sofa" }) fails e and e.message.contains("The list is full")
  })
}
