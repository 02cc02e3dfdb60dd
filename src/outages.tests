// What a crew is told once the relay is back, if it had heard of a plan that has changed since.
import server/scenarios { checkpoint, set_peer, start, wait }
import ../share/job { Details }
import ./crews
import ./helpers/bookings { as_confirmed, book, booking, change, proposal }
import ./helpers/house { House }
import ./helpers/inbox { end_outage, inboxes }
import ./helpers/setups { confirm_sofa }
import ./helpers/times { hours, wait_until }
import ./main { play }

with scenarios

const first_call_off = "You're no longer needed for “Sofa” on Tuesday 2 March, 18:00 to 19:00 GMT."

test "a time is taken back under its old title, though the renamed job overlaps it" {
  (from, until) = each(("18:45", "19:45"), ("18:00", "19:00"))
  play(() => {
    (House { olga, ann, bo, .. }, id) = confirm_sofa()
    (since, first) = (checkpoint(), as_confirmed(olga, id))
    set_peer("smtp", :down)
    olga.client.send(Server.crews.call_off(first))
    title = "Take the couch to the tip"
    renamed = Details { ..first.value.details, title, hours: hours(from, "21:00") }
    olga.update(id, first.value.details, renamed)
    olga.client.send(Server.crews.confirm(proposal(olga, id, booking(:tue, from, until, [
      ann,
      bo,
    ]))))
    wait(2m)
    end_outage()
    when = "Tuesday 2 March, {from} to {until} GMT"
    expect inboxes(since).texts("ann").sorted() == [
      "You're confirmed for “{title}” on {when}. The crew is Ann, Bo.",
      "{first_call_off} It's now called “{title}”, and you're needed for it on {when}.",
    ]
  })
}

test "it's taken back after several changes, the last of which has passed" {
  play(() => {
    (House { olga, ann, bo, .. }, id) = confirm_sofa()
    for person in [ann, bo] { person.offer(:mon, "10:00", "12:00") }
    since = checkpoint()
    set_peer("smtp", :down)
    change(olga, id, :sat, "10:00")
    change(olga, id, :tue, "18:30")
    wait(25m)
    change(olga, id, :mon, "10:00")
    wait_until(:mon, "11:30")
    end_outage()
    mails = inboxes(since).texts("ann")
    expect mails.any(it => it.starts_with(first_call_off))
    expect mails.all(it => it.ends_with("You aren't needed for it at any time to come."))
  })
}

test "a call-off that comes after the news of a new time gives that time too" {
  play(() => {
    (House { olga, .. }, id) = confirm_sofa()
    since = checkpoint()
    set_peer("smtp", :down)
    change(olga, id, :sat, "10:00")
    wait(2m)
    set_peer("smtp", :ok)
    change(olga, id, :tue, "19:00")
    wait(15m)
    when = "Tuesday 2 March, 19:00 to 20:00 GMT"
    expect inboxes(since).texts("ann") == [
      "“Sofa” is now on {when}, instead of Saturday 6 March, 10:00 to 11:00 GMT. "
        + "The crew is still Ann, Bo.",
      "{first_call_off} You're needed for it on {when}.",
    ]
  })
}

test "a call-off says so if another job with its title needs its reader, and names no other" {
  play(() => {
    (House { olga, .. }, id) = confirm_sofa()
    for title in ["sofa", "Rug"] { _ = book(olga, Details { title }) }
    wait(1m)
    since = checkpoint()
    olga.client.send(Server.crews.call_off(as_confirmed(olga, id)))
    wait(15m)
    expect inboxes(since).texts("ann") == [
      "{first_call_off} You aren't needed for it at any time to come. "
        + "Another job called “sofa” does need you, on Tuesday 2 March, 19:00 to 19:30 GMT.",
    ]
  })
}

test "after two changes and a restart, the latest time is given and the first is called off" {
  play(() => {
    (House { olga, .. }, id) = confirm_sofa()
    since = checkpoint()
    set_peer("smtp", :down)
    change(olga, id, :sat, "10:00")
    change(olga, id, :tue, "19:00")
    start([])
    end_outage()
    when = "Tuesday 2 March, 19:00 to 20:00 GMT"
    expect inboxes(since).of("ann").map(it => it.lines[..it.lines.size - 2].join("\n")).sorted()
      == [
        "{first_call_off}\nYou're needed for it on {when}.",
        "“Sofa” is now on {when}, instead of Saturday 6 March, 10:00 to 11:00 GMT. "
          + "The crew is still Ann, Bo.",
      ]
  })
}
