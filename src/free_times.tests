import server/scenarios { kill, start, wait }
import ../share/job { Details }
import ./crews
import ./helpers/bookings { book }
import ./helpers/house { House, move_in, resident }
import ./helpers/times { at, between }
import ./main { play }

with scenarios

test "times that touch are joined, a withdrawal cuts them, and they last through a restart" {
  play(() => {
    (ann, bo) = (resident("Ann"), resident("Bo"))
    ann.offer(:tue, "12:00", "14:00")
    ann.offer(:tue, "10:00", "12:00")
    expect ann.free() == [between(:tue, "10:00", "14:00")]
    ann.withdraw(:tue, "11:00", "11:30")
    bo.withdraw(:tue, "10:00", "14:00")
    kill()
    start([])
    expect ann.free() == [between(:tue, "10:00", "11:00"), between(:tue, "11:30", "14:00")]
    expect bo.free().is_empty()
  })
}

test "a time that has passed, or is years away, is refused" {
  play(() => {
    ann = resident("Ann")
    expect ann.offer(:mon, "08:00", "09:00") fails e
      and e.message == "That time has already passed."
    forever = Span { start: at(:tue, "10:00"), end: span.last_minute }
    expect ann.client.send(Server.free_times.offer([forever])) fails e
      and e.message == "Choose a time within the next year."
  })
}

test "a free time goes once it has ended" {
  play(() => {
    ann = resident("Ann")
    ann.offer(:mon, "08:00", "10:00")
    expect ann.free().size == 1
    wait(1h)
    expect ann.free().is_empty()
  })
}

test "someone with 200 separate free times can't add another, but can still drop out of a job" {
  play(() => {
    House { olga, ann, .. } = move_in()
    first = at(:tue, "00:00")
    many = List.filled_by(200, i => Span { start: first + 120 * i, end: first + 120 * i + 60 })
    ann.client.send(Server.free_times.offer(many))
    expect ann.offer(:mon, "10:00", "11:00") fails e and e.message.contains("up to 200")
    expect ann.withdraw(:tue, "00:15", "00:30") fails e and e.message.contains("up to 200")

    olga.offer(:tue, "10:15", "10:45")
    ann.client.send(Server.crews.drop_out(book(olga, Details { title: "Sofa" })))
    expect ann.free().size == 201
    ann.withdraw(:tue, "00:00", "00:30")
  })
}
