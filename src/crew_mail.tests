// The mail to a crew while the relay works. outages.tests has the rest.
import server/scenarios { checkpoint, wait }
import ../share/job { Details }
import ./helpers/bookings { as_confirmed, book, change, confirm }
import ./helpers/house { House, move_in, move_out_and_back }
import ./helpers/inbox { inboxes }
import ./helpers/setups { confirm_sofa, confirm_sofa_for_three }
import ./helpers/times { wait_until }
import ./history
import ./main { play }
import ./people

with scenarios

// ## Who is told

test "a crew is told when it's confirmed, and the rest of it when someone drops out or moves out" {
  play(() => {
    House { olga, ann, bo, .. } = move_in()
    for person in [ann, bo] { person.offer(:tue, "10:00", "12:00") }
    (at_first, when) = (checkpoint(), "Tuesday 2 March, 10:00 to 10:30 UTC")
    sofa = book(olga, Details { title: "Sofa" })
    news = "You're confirmed for “Sofa” on {when}. The crew is Ann, Bo."
    expect inboxes(at_first).openings() == ["ann: {news}", "bo: {news}"]

    later = checkpoint()
    if each(true, false) {
      bo.client.send(Server.crews.drop_out(sofa))
    } else {
      olga.client.send(Server.people.move_out(bo.id))
    }

    expect inboxes(later).openings() == ["ann: You're no longer needed for “Sofa” on {when}."]
  })
}

test "a change of time sends one email with both times to each of the crew but whoever made it" {
  play(() => {
    (House { olga, ann, .. }, id) = confirm_sofa()
    is_by_ann = each(false, true)
    if is_by_ann { olga.client.send(Server.people.set_role(ann.id, :organizer)) }
    since = checkpoint()
    change(if is_by_ann { ann } else { olga }, id, :tue, "18:30")
    news = "“Sofa” is now on Tuesday 2 March, 18:30 to 19:30 GMT, "
      + "instead of Tuesday 2 March, 18:00 to 19:00 GMT. The crew is still Ann, Bo."
    expect inboxes(since).openings()
      == if is_by_ann { ["bo: {news}"] } else { ["ann: {news}", "bo: {news}"] }
    expect inboxes(since).subjects("bo")
      == ["New time: “Sofa” on Tuesday 2 March, 18:30 to 19:30 GMT"]
  })
}

test "the rest of a crew is told that its job is done, just if that's before its first minute" {
  (past_9_59, is_early) = each((0s, true), (58s, true), (60s, false), (2h, false))
  play(() => {
    home = move_in()
    sofa = confirm_sofa_for_three(home)
    wait_until(:tue, "09:59")
    wait(past_9_59)
    since = checkpoint()
    home.ann.client.send(Server.crews.mark_done(sofa))
    told: List<Text> = if is_early { ["bo", "cy"] } else { [] }
    news = "“Sofa” on Tuesday 2 March, 10:00 to 11:00 GMT is already done, "
      + "and doesn't need you then. Ann marked it done."
    expect inboxes(since).openings() == told.map(name => "{name}: {news}")
    for name in told {
      expect inboxes(since).subjects(name)
        == ["Already done: “Sofa” on Tuesday 2 March, 10:00 to 11:00 GMT"]
    }

    expect home.ann.client.send(Server.history.standings()).map(it => it.minutes_done)
      == [0, 60, 60, 60]
  })
}

test "someone who has moved out is told of a call-off just if they're back before its time ends" {
  release = "You're no longer needed for “Sofa” on Tuesday 2 March, 10:00 to 10:30 UTC."
  (clock, is_in_time) = each(("09:00", true), ("10:30", false))
  play(() => {
    House { olga, ann, bo, .. } = move_in()
    for person in [ann, bo] { person.offer(:tue, "10:00", "12:00") }
    _ = book(olga, Details { title: "Sofa" })
    wait(1m)
    since = checkpoint()
    olga.client.send(Server.people.move_out(bo.id))
    wait_until(:tue, clock)
    expect inboxes(since).openings() == ["ann: {release}"]

    later = checkpoint()
    olga.client.send(Server.people.move_back_in(bo.id))
    wait(15m)
    expect inboxes(later).openings() == if is_in_time { ["bo: {release}"] } else { [] }
  })
}

test "someone who moves back in and is confirmed for an overlapping time gets both mails" {
  play(() => {
    (home, id) = confirm_sofa()
    (olga, since) = (home.olga, checkpoint())
    var bo = copy home.bo
    move_out_and_back(olga, edit bo)
    bo.offer(:tue, "18:30", "21:00")
    _ = confirm(olga, id)
    wait(18m)
    [confirmed, called_off] = inboxes(since).of("bo") else panic("he gets two mails")
    expect confirmed.subject == "You're helping with “Sofa” on Tuesday 2 March, 18:30 to 19:30 GMT"
    expect called_off.subject == "Called off: “Sofa” on Tuesday 2 March, 18:00 to 19:00 GMT"
    expect called_off.lines[1] == "You're needed for it on Tuesday 2 March, 18:30 to 19:30 GMT."
  })
}

// ## What a mail says

test "a crew is told whatever characters the job's title has" {
  play(() => {
    House { olga, ann, bo, .. } = move_in()
    for person in [ann, bo] { person.offer(:tue, "10:00", "12:00") }
    since = checkpoint()
    _ = book(olga, Details { title: "Move\tthe\nsofa\u{7f}🛋" })
    shift = "“Move the sofa 🛋” on Tuesday 2 March, 10:00 to 10:30 UTC"
    expect inboxes(since).texts("ann") == ["You're confirmed for {shift}. The crew is Ann, Bo."]
  })
}

test "a call-off has its time, where its reader stands, and a link to the job" {
  play(() => {
    (House { olga, .. }, id) = confirm_sofa()
    since = checkpoint()
    olga.client.send(Server.crews.call_off(as_confirmed(olga, id)))
    [mail] = inboxes(since).of("ann") else panic("she gets one mail")
    expect mail.subject == "Called off: “Sofa” on Tuesday 2 March, 18:00 to 19:00 GMT"
    expect mail.lines == [
      "You're no longer needed for “Sofa” on Tuesday 2 March, 18:00 to 19:00 GMT.",
      "You aren't needed for it at any time to come.",
      "",
      "https://app.example/jobs/{id}",
    ]
  })
}

test "a call-off says so if another job with its title needs its reader, and names no other" {
  play(() => {
    (House { olga, .. }, id) = confirm_sofa()
    for title in ["sofa", "Rug"] { _ = book(olga, Details { title }) }
    wait(1m)
    since = checkpoint()
    olga.client.send(Server.crews.call_off(as_confirmed(olga, id)))
    wait(15m)
    expect inboxes(since).texts("ann") == [
      "You're no longer needed for “Sofa” on Tuesday 2 March, 18:00 to 19:00 GMT. "
        + "You aren't needed for it at any time to come. "
        + "Another job called “sofa” does need you, on Tuesday 2 March, 19:00 to 19:30 GMT.",
    ]
  })
}

test "the news of a new time, or that a job is done, names another job that has its title" {
  play(() => {
    (House { olga, bo, .. }, id) = confirm_sofa()
    _ = book(olga, Details { title: "Sofa", minutes: 60 })
    wait(1m)
    since = checkpoint()
    change(olga, id, :sat, "10:00")
    wait(1m)
    bo.client.send(Server.crews.mark_done(as_confirmed(bo, id)))
    [moved, done] = inboxes(since).of("ann") else panic("she gets two mails")
    other = "Another job called “Sofa” does need you, on Tuesday 2 March, 19:00 to 20:00 GMT."
    ending: List<Text> = [other, "", "https://app.example/jobs/{id}"]
    expect moved.subject.starts_with("New time") and moved.lines[1..] == ending
    expect done.subject.starts_with("Already done") and done.lines[2..] == ending
    expect done.lines[1] == "You aren't needed for it at any time to come."
  })
}
