// Changing a confirmed job's time, through the server's calls.
import calls { ExportCall }
import tasks
import server/scenarios { checkpoint, kill, set_peer, start, stored_rows, wait }
import ../share/job { Details }
import ../share/limits { Dates }
import ../share/span { last_minute, Minute }
import ./crews
import ./free_times
import ./helpers/bookings { as_confirmed, booking, change, confirm, proposal, stage }
import ./helpers/house { House, Resident }
import ./helpers/inbox { end_outage, inboxes }
import ./helpers/setups { confirm_mattress, confirm_sofa, hour_long, list_chain, Meanwhile }
import ./helpers/times { at, hours, march, wait_until }
import ./history
import ./main { play }

with scenarios

// Expects the call to change nothing and email nobody, and returns why it's refused, if it is.
fn without_effect(sender: Resident, call: ExportCall<()>) -> Text? {
  wait(20s)
  (since, schedules) = (checkpoint(), sender.client.send(Server.free_times.everyone()))
  reason = sender.refusal(call)
  expect sender.client.send(Server.free_times.everyone()) == schedules
    and inboxes(since).mails == []
  reason
}

fn refusal(sender: Resident, id: Str, start: Minute) -> Text? {
  without_effect(sender, Server.crews.change_time(as_confirmed(sender, id), start))
}

test "a job whose time is changed keeps its crew, and is done at the new time after a restart" {
  play(() => {
    (House { olga, ann, bo, .. }, id) = confirm_sofa()
    (free, standings) = (ann.free(), ann.client.send(Server.history.standings()))
    change(olga, id, :tue, "18:30")
    moved = booking(:tue, "18:30", "19:30", [ann, bo])
    expect stage(ann, id) == :confirmed(moved)
    expect ann.free() == free and ann.client.send(Server.history.standings()) == standings
    expect standings.map(it => it.minutes_booked) == [0, 0, 60, 60]

    kill()
    start([])
    ann.client.send(Server.crews.mark_done(proposal(ann, id, moved)))
    [record] = stored_rows(table: "done") else panic("it's recorded once")
    expect record.value.contains(`"start":` + "{at(:tue, "18:30")}")
    expect record.value.contains(`"end":` + "{at(:tue, "19:30")}")
  })
}

test "a job's old time is open to other jobs, and its new one has to be free to its last minute" {
  play(() => {
    (House { olga, ann, bo, .. }, id) = confirm_sofa()
    shed = ann.list(Details { title: "Shed", minutes: 180 })
    expect stage(ann, shed) == :suggested(booking(:sat, "10:00", "13:00", [ann, bo]))
    change(olga, id, :sat, "10:00")
    expect stage(ann, shed) == :suggested(booking(:tue, "18:00", "21:00", [ann, bo]))
    change(olga, id, :tue, "20:00")
    expect refusal(olga, id, at(:tue, "20:01")) == "Ann isn't free then."
    bo.withdraw(:sat, "10:30", "10:31")
    expect refusal(olga, id, at(:sat, "10:00")) == "Bo isn't free then."
    expect refusal(olga, id, last_minute) == "Choose a time within the next year."
  })
}

test "a new time may touch a job that one of the crew is confirmed for, but not overlap it" {
  play(() => {
    (home, id) = confirm_sofa()
    mattress = confirm_mattress(home)
    expect refusal(home.olga, id, at(:tue, "19:01")) == "Bo is confirmed for “Mattress” then."
    change(home.olga, id, :tue, "19:00")
    expect stage(home.cy, mattress)
      == :confirmed(booking(:tue, "20:00", "20:30", [home.bo, home.cy]))
  })
}

test "a new time has to be within the job's dates and hours" {
  play(() => {
    limited = Details {
      ..hour_long("Sofa"),
      hours: hours("11:00", "20:00"),
      dates: Dates { last: march(6) },
    }

    (House { olga, .. }, id) = confirm_sofa(details: limited)
    for start in [at(:sat, "10:59"), at(:tue, "19:01")] {
      expect refusal(olga, id, start) == "That time is outside this job's hours."
    }

    expect refusal(olga, id, at(:sun, "12:00")) == "That time runs past this job's last day."
    change(olga, id, :sat, "11:00")
  })
}

test "a job that's under way can go to any minute that hasn't passed" {
  play(() => {
    (House { olga, .. }, id) = confirm_sofa()
    wait_until(:tue, "18:20")
    seen = as_confirmed(olga, id)
    expect olga.refusal(Server.crews.change_time(seen, at(:tue, "18:19")))
      == "That time has already passed."
    change(olga, id, :tue, each("18:20", "18:30"))
  })
}

test "a job's time can be changed until its last minute, and no later" {
  play(() => {
    (House { olga, .. }, id) = confirm_sofa()
    if each(true, false) {
      wait_until(:tue, "18:59")
      change(olga, id, :tue, "19:30")
    } else {
      wait_until(:tue, "19:00")
      expect refusal(olga, id, at(:tue, each("19:30", "18:00")))
        == "This job's time has ended, so it can't be changed."
    }
  })
}

test "only an organizer changes a time, and the one that it has changes nothing, even once begun" {
  play(() => {
    (House { olga, ann, .. }, id) = confirm_sofa()
    expect refusal(ann, id, at(:tue, "18:30")) == "Only an organizer can change a job's time."
    expect refusal(olga, id, at(:tue, "18:00")) is none
    wait_until(:tue, "18:20")
    expect refusal(olga, id, at(:tue, "18:00")) is none
  })
}

test "a change of time from a screen that's out of date is refused, and says why" {
  play(() => {
    (home, id) = confirm_sofa()
    stale = Server.crews.change_time(as_confirmed(home.olga, id), at(:sat, "10:00"))
    reason = each(Meanwhile.all).happen(home, id)
    expect without_effect(home.olga, stale) == reason
  })
}

test "a change of time with a forged crew or length is refused" {
  play(() => {
    (House { olga, ann, bo, cy }, id) = confirm_sofa()
    cy.offer(:sat, "10:00", "14:00")
    forged =
      each(booking(:tue, "18:00", "19:00", [ann, cy]), booking(:tue, "18:00", "18:30", [ann, bo]))
    call = Server.crews.change_time(proposal(olga, id, forged), at(:sat, "10:00"))
    expect olga.client.send(call) fails e and e.code == "changed_elsewhere"
  })
}

// ## Among other jobs

test "a new time keeps a job after those before it, and before those after it" {
  play(() => {
    chain = list_chain()
    olga = chain.people.olga
    for id in [chain.room, chain.carpet, chain.bed] { _ = confirm(olga, id) }
    expect refusal(olga, chain.carpet, at(:sat, "10:59"))
      == "This job comes after “Room”, which won't have ended by then."
    too_late = "“Carpet” comes after this job, and would start before it had ended."
    for clock in ["10:01", "13:00"] {
      expect refusal(olga, chain.room, at(:sat, clock)) == too_late
    }

    change(olga, chain.bed, :sat, "13:00")
    change(olga, chain.carpet, :sat, "12:00")
    change(olga, chain.room, :sat, "11:00")
  })
}

test "a later job with no crew, or whose time has ended, doesn't hold back a change of time" {
  play(() => {
    chain = list_chain()
    olga = chain.people.olga
    room = confirm(olga, chain.room)
    if each(true, false) {
      _ = confirm(olga, chain.carpet)
      wait_until(:sat, "12:00")
      olga.client.send(Server.crews.call_off(room))
      _ = confirm(olga, chain.room)
    }

    change(olga, chain.room, :sat, "13:00")
  })
}

test "of a change of time and a call that conflicts with it, sent at once, exactly one is saved" {
  play(() => {
    (House { olga, ann, bo, .. }, id) = confirm_sofa()
    seen = as_confirmed(olga, id)
    saturday = booking(:sat, "10:30", "11:30", [ann, bo])
    rival = each(
      (olga, Server.crews.change_time(seen, at(:tue, "19:00"))),
      (olga, Server.crews.confirm(proposal(olga, ann.list(hour_long("Rug")), saturday))),
      (bo, Server.crews.drop_out(seen)),
      (bo, Server.crews.mark_done(seen)),
      (bo, Server.free_times.withdraw([saturday.span])),
    )

    racing = [(olga, Server.crews.change_time(seen, at(:sat, "10:00"))), rival]
    simulate(only: [], () => {
      refusals = tasks.map_index(2, i => racing[i].0.refusal(racing[i].1))
      expect refusals.count(it => it is none) == 1
    })
  })
}

test "a crash or a failing disk saves a change of time with its emails, or neither" {
  set_time_limit(2m)
  play(() => {
    (House { olga, .. }, id) = confirm_sofa()
    call = Server.crews.change_time(as_confirmed(olga, id), at(:sat, "10:00"))
    since = checkpoint()
    set_peer("smtp", :down)
    simulate(() => { _ = olga.refusal(call) })
    end_outage()
    is_changed = as_confirmed(olga, id).value.booking.span.start == at(:sat, "10:00")
    expect inboxes(since).mails.size == if is_changed { 2 } else { 0 }
  })
}
