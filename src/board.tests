import server/scenarios { wait }
import ./crews
import ./helpers/bookings { book, booking, stage }
import ./helpers/house { House, move_in }
import ./helpers/times { between, Day }
import ./main { play }
import ./people

with scenarios

const sofa = Details { title: "Move the sofa", minutes: 60 }

test "a suggestion starts at the next quarter hour, and goes once there's too little time left" {
  play(() => {
    House { ann, bo, .. } = move_in()
    for person in [ann, bo] { person.offer(:mon, "08:00", "10:30") }
    id = ann.list(sofa)
    expect stage(ann, id) == :suggested(booking(:mon, "09:15", "10:15", [ann, bo]))
    wait(29m)
    expect stage(ann, id) == :suggested(booking(:mon, "09:30", "10:30", [ann, bo]))
    wait(1m)
    expect stage(ann, id) is :waiting(_)
  })
}

test "jobs that are done and jobs that are confirmed both count as help, by their minutes" {
  play(() => {
    House { olga, ann, bo, cy } = move_in()
    for person in [olga, ann, bo, cy] { person.offer(:tue, "10:00", "14:00") }

    // Olga and Ann do one job of 60 minutes, and Bo and Cy do two of 20.
    ann.client.send(Server.crews.mark_done(book(olga, sofa)))
    for _ in 0..2 {
      bo.client.send(Server.crews.mark_done(book(olga, Details { ..sofa, minutes: 20 })))
    }

    id = ann.list(Details { ..sofa, minutes: 240 })
    expect stage(ann, id) == :suggested(booking(:tue, "10:00", "14:00", [bo, cy]))

    for person in [olga, ann, bo, cy] { person.offer(:wed, "10:00", "14:00") }
    olga.withdraw(:tue, "10:00", "14:00")
    _ = book(olga, Details { ..sofa, minutes: 21 })
    expect stage(ann, id) == :suggested(booking(:wed, "10:00", "14:00", [olga, ann]))
  })
}

test "a suggestion makes way for a confirmed job, and leaves out someone who has moved out" {
  play(() => {
    House { olga, ann, bo, cy } = move_in()
    for person in [ann, bo] { person.offer(:tue, "10:00", "14:00") }
    cy.offer(:tue, "13:00", "14:00")
    id = ann.list(sofa)
    _ = book(olga, sofa)
    expect stage(ann, id) == :suggested(booking(:tue, "11:00", "12:00", [ann, bo]))
    olga.client.send(Server.people.move_out(bo.id))
    expect stage(ann, id) == :suggested(booking(:tue, "13:00", "14:00", [ann, cy]))
  })
}

test "a job offers its earliest time on each of four days" {
  play(() => {
    House { ann, bo, .. } = move_in()
    days: [Day] = [:tue, :thu, :fri, :sat, :sun]
    for day in days {
      for person in [ann, bo] { person.offer(day, "10:00", "14:00") }
    }

    expect ann.client.send(Server.board.closeup(ann.list(sofa))).choices
      == days[..4].map(day => booking(day, "10:00", "11:00", [ann, bo]))
  })
}

test "a later day begins at midnight at home" {
  play(() => {
    House { olga, ann, .. } = move_in()
    olga.set_zone("Asia/Tokyo")
    for person in [olga, ann] { person.offer(:tue, "10:00", "18:00") }
    expect ann.client.send(Server.board.closeup(ann.list(sofa))).choices.map(it => it.span)
      == [between(:tue, "10:00", "11:00"), between(:tue, "15:00", "16:00")]
  })
}
