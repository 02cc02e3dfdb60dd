import calls { Edit, ExportCall }
import tasks
import server/scenarios { wait }
import ./free_times
import ./helpers/house { House, move_in, Resident }
import ./helpers/times { between }
import ./history
import ./jobs
import ./main { play }
import ./people

with scenarios

const sofa = Details { title: "Move the sofa", minutes: 60 }
const rug = Details { title: "Beat the rug", minutes: 60 }

// Everyone is free on Tuesday from 10:00 to 14:00.
fn free_house() -> House {
  people = move_in()
  for person in [people.olga, people.ann, people.bo, people.cy] {
    person.offer(:tue, "10:00", "14:00")
  }

  people
}

// Has the first of the crew list the job, and returns it with a time on Tuesday.
fn list_with_crew(
  details: Details,
  crew: [Resident],
  from: Str = "10:00",
  until: Str = "11:00",
) -> Proposal {
  booking = Booking { span: between(:tue, from, until), crew: crew.map(it => it.id) }
  Proposal { job_id: crew[0].list(details), details, booking }
}

fn confirming(proposed: Proposal) -> ExportCall<()> { Server.crews.confirm(Seen.of(proposed)) }

test "only an organizer confirms a crew, and only once" {
  play(() => {
    House { olga, ann, bo, .. } = free_house()
    call = confirming(list_with_crew(sofa, [ann, bo]))
    expect ann.refusal(call) == "Only an organizer can confirm a crew."
    expect olga.refusal(call) is none
    expect olga.refusal(call) == "This job already has a confirmed crew."
  })
}

test "confirmation is refused if a member has withdrawn even a minute of the time" {
  play(() => {
    House { olga, ann, bo, .. } = free_house()
    (from, until) = each(("10:00", "10:01"), ("10:30", "10:31"), ("10:59", "11:00"))
    bo.withdraw(:tue, from, until)
    expect olga.refusal(confirming(list_with_crew(sofa, [ann, bo]))) == "Bo is no longer free then."
  })
}

test "confirmation is refused if a member has an overlapping job, but not one that only touches" {
  play(() => {
    House { olga, ann, bo, cy } = free_house()
    olga.client.send(confirming(list_with_crew(sofa, [ann, bo])))
    expect olga.refusal(confirming(list_with_crew(rug, [cy, bo], "10:59", "11:59")))
      == "Bo is now confirmed for “Move the sofa” then."
    olga.client.send(confirming(list_with_crew(rug, [cy, bo], "11:00", "12:00")))
    olga.client.send(confirming(list_with_crew(rug, [cy, olga])))
  })
}

test "of several overlapping confirmations that are sent at once, exactly one is saved" {
  play(() => {
    House { olga, ann, bo, cy } = free_house()
    racing = [ann, cy, olga].map(other => confirming(list_with_crew(sofa, [other, bo])))
    simulate(only: [], () => {
      replies = tasks.map_index(racing.size, i => olga.client.post_call(racing[i]))
      expect replies.count(reply => reply.status() == 200) == 1
    })
  })
}

test "of a confirmation and a withdrawal that are sent at once, exactly one is saved" {
  play(() => {
    House { olga, ann, bo, .. } = free_house()
    call = confirming(list_with_crew(sofa, [ann, bo]))
    withdrawal = Server.free_times.withdraw([between(:tue, "10:30", "12:00")])
    simulate(only: [], () => {
      refusals =
        tasks.map_index(2, i => if i == 0 { olga.refusal(call) } else { bo.refusal(withdrawal) })
      expect refusals.count(it => it is none) == 1
    })
  })
}

test "a forged crew is refused" {
  play(() => {
    House { olga, ann, bo, cy } = free_house()
    forged = [
      list_with_crew(sofa, [ann]),
      list_with_crew(sofa, [ann, ann]),
      list_with_crew(sofa, [ann, bo, cy]),
      list_with_crew(sofa, [ann, bo], "10:00", "10:30"),
      list_with_crew(Details { ..sofa, required: [cy.id] }, [ann, bo]),
    ]

    for proposed in forged {
      expect olga.refusal(confirming(proposed))
        == "That isn't the crew or the length that this job needs."
    }
  })
}

test "a suggestion goes stale if its job is edited, a member moves out, or its time passes" {
  play(() => {
    House { olga, ann, bo, cy } = free_house()
    (edited, deserted, late) = (
      list_with_crew(sofa, [ann, bo]),
      list_with_crew(sofa, [ann, cy]),
      list_with_crew(sofa, [ann, bo]),
    )
    _ = ann.client.send(Server.jobs.update(edited.job_id, Edit.of(sofa, rug)))
    expect olga.client.send(confirming(edited)) fails e and e.code == "changed_elsewhere"
    olga.client.send(Server.people.move_out(cy.id))
    expect olga.refusal(confirming(deserted)) == "Cy has moved out."
    wait(25h + 1m)
    expect olga.refusal(confirming(late)) == "That time has already passed."
  })
}

test "a confirmed job can't be edited or removed, and its time can't be withdrawn" {
  play(() => {
    House { olga, ann, bo, .. } = free_house()
    proposed = list_with_crew(sofa, [ann, bo])
    olga.client.send(confirming(proposed))
    locked = "This job has a confirmed crew. Call it off before changing the job."
    expect ann.refusal(Server.jobs.update(proposed.job_id, Edit.of(sofa, rug))) == locked
    listing = jobs.Listing { id: proposed.job_id, details: sofa }
    expect olga.refusal(Server.jobs.remove(Seen.of(listing))) == locked
    expect bo.withdraw(:tue, "10:59", "14:00") fails e
      and e.message == "You're confirmed for “Move the sofa” then. Drop out of that job first."
    bo.withdraw(:tue, "11:00", "14:00")
  })
}

test "any member of the crew marks a job done, and nobody else, not even the organizer" {
  play(() => {
    House { olga, ann, bo, cy } = free_house()
    proposed = list_with_crew(sofa, [ann, bo])
    marking = Server.crews.mark_done(Seen.of(proposed))
    expect bo.refusal(marking) == "This job has no confirmed crew now."
    olga.client.send(confirming(proposed))
    for outsider in [olga, cy] {
      expect outsider.refusal(marking) == "Only a member of its crew can mark a job done."
    }

    expect bo.refusal(marking) is none
    expect ann.refusal(marking) == "Bo has already marked that job done."

    // It was done early, so its time is free again.
    olga.client.send(confirming(list_with_crew(rug, [ann, bo])))
  })
}

test "dropping out withdraws that member's time, and calling off withdraws nobody's" {
  play(() => {
    House { olga, ann, bo, cy } = free_house()
    proposed = list_with_crew(sofa, [ann, bo])
    (calling_off, dropping) =
      (Server.crews.call_off(Seen.of(proposed)), Server.crews.drop_out(Seen.of(proposed)))
    olga.client.send(confirming(proposed))
    expect cy.refusal(calling_off) == "Only an organizer can call off a crew."
    expect cy.refusal(dropping) == "You aren't in this job's crew."
    olga.client.send(calling_off)

    olga.client.send(confirming(proposed))
    bo.client.send(dropping)
    expect bo.free() == [between(:tue, "11:00", "14:00")]
    expect ann.free() == [between(:tue, "10:00", "14:00")]
  })
}

test "a screen that shows an earlier crew can't call off, drop out of or finish the new one" {
  play(() => {
    House { olga, ann, bo, .. } = free_house()
    first = list_with_crew(sofa, [olga, ann])
    olga.client.send(confirming(first))
    olga.client.send(Server.crews.call_off(Seen.of(first)))
    olga.client.send(confirming(Proposal {
      ..first,
      booking: Booking { ..first.booking, crew: [olga.id, bo.id] },
    }))

    stale = Seen.of(first)
    for call in [
      Server.crews.call_off(stale),
      Server.crews.drop_out(stale),
      Server.crews.mark_done(stale),
    ] {
      expect olga.client.send(call) fails e and e.code == "changed_elsewhere"
    }
  })
}

test "moving out calls off someone's crews, unless their time has ended" {
  play(() => {
    House { olga, ann, bo, .. } = free_house()
    (past, coming) =
      (list_with_crew(sofa, [ann, bo]), list_with_crew(rug, [ann, bo], "13:00", "14:00"))
    for proposed in [past, coming] { olga.client.send(confirming(proposed)) }
    wait(26h)
    olga.client.send(Server.people.move_out(bo.id))
    expect ann.refusal(Server.crews.mark_done(Seen.of(past))) is none
    expect ann.refusal(Server.crews.mark_done(Seen.of(coming)))
      == "This job has no confirmed crew now."
  })
}

test "a job is counted once, even if the server crashes as it's marked done" {
  play(() => {
    House { olga, ann, bo, .. } = free_house()
    proposed = list_with_crew(sofa, [ann, bo])
    olga.client.send(confirming(proposed))
    (same_call, marking) =
      (bo.client.with_header("idempotency-key", "done"), Server.crews.mark_done(Seen.of(proposed)))
    _ = simulate(() => same_call.post_call(marking))
    same_call.send(marking)
    expect bo.client.send(Server.history.standings()).map(it => it.minutes_done) == [0, 0, 60, 60]
  })
}
