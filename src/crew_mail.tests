import server/scenarios { Checkpoint, checkpoint, last_as_reply, wait }
import ../share/job { Details }
import ./board { book }
import ./house { House, move_in }
import ./main { play }
import ./people

with scenarios

// Waits for the mail, and returns the first line of the latest that each person has had.
fn inboxes(since: Checkpoint) -> List<Text> {
  wait(20s)
  ["admin", "ann", "bo", "cy"].filter_map(name => {
    mails = since.outgoing_calls("MAIL {name}@example.com")
    if mails.is_empty() { none } else { "{name}: {last_as_reply(mails).body.lines()[0]}" }
  })
}

test "a crew is told when it's confirmed, and the rest of it when someone drops out or moves out" {
  play(() => {
    House { olga, ann, bo, .. } = move_in()
    for person in [ann, bo] { person.offer(:tue, "10:00", "12:00") }
    (at_first, when) = (checkpoint(), "Tuesday 2 March, 10:00 to 10:30 UTC")
    sofa = book(olga, Details { title: "Sofa" })
    news = "You're confirmed for “Sofa” on {when}. The crew is Ann, Bo."
    expect inboxes(at_first) == ["ann: {news}", "bo: {news}"]

    later = checkpoint()
    if each(true, false) {
      bo.client.send(Server.crews.drop_out(sofa))
    } else {
      olga.client.send(Server.people.move_out(bo.id))
    }

    expect inboxes(later) == ["ann: “Sofa” is back on the list, so you aren't needed on {when}."]
  })
}
