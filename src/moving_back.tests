import calls { Edit }
import server/scenarios { anonymous, checkpoint }
import ../share/job { Booking, Details }
import ./account
import ./board
import ./crews
import ./helpers/accounts { mailed_code, signed_in }
import ./helpers/bookings { book }
import ./helpers/house { House, move_in, move_out_and_back, Resident }
import ./helpers/times { between, wait_until }
import ./history
import ./household
import ./main { play }
import ./people
import ./reset

with scenarios

const sofa = Details { title: "Sofa", minutes: 60 }
const rug = Details { title: "Rug" }

fn minutes_done(person: Resident) -> Int? {
  standings = person.client.send(Server.history.standings())
  standings.first_where(it => it.person.id == person.id)?.minutes_done
}

fn is_organizer(person: Resident) -> Bool {
  person.client.send(Server.household.home()).is_organizer
}

test "an organizer comes back as a housemate with no free times, and a repeat changes nothing" {
  play(() => {
    House { olga, ann, bo: leaver, .. } = move_in()
    var bo = copy leaver
    olga.set_zone("Europe/London")
    olga.client.send(Server.people.set_role(bo.id, :organizer))
    for person in [ann, bo] { person.offer(:sat, "10:00", "12:00") }
    bo.client.send(Server.crews.mark_done(book(olga, sofa)))
    closeup = Server.board.closeup(ann.list(rug))

    move_out_and_back(olga, edit bo)
    expect not is_organizer(bo) and minutes_done(bo) == 60 and bo.free().is_empty()
    expect bo.client.send(Server.people.invite("Di", "di@example.com")) fails e
      and e.kind is :forbidden
    expect olga.client.send(closeup).card.stage is :waiting(_)
    bo.offer(:sat, "11:00", "12:00")
    expect olga.client.send(closeup).card.stage
      == :suggested(Booking { span: between(:sat, "11:00", "11:30"), crew: [ann.id, bo.id] })

    olga.client.send(Server.people.set_role(bo.id, :organizer))
    olga.client.send(Server.people.move_back_in(bo.id))
    expect is_organizer(bo) and bo.free() == [between(:sat, "11:00", "12:00")]
  })
}

test "whoever comes back keeps their history, their listings, and a crew whose time had ended" {
  play(() => {
    House { olga, ann, bo: leaver, .. } = move_in()
    var bo = copy leaver
    for person in [ann, bo] { person.offer(:mon, "10:00", "12:00") }
    bo.client.send(Server.crews.mark_done(book(olga, sofa)))
    (ended, listed) = (book(olga, rug), bo.list(sofa))
    wait_until(:mon, "10:30")

    move_out_and_back(olga, edit bo)
    bo.update(listed, sofa, Details { title: "Piano" })
    bo.client.send(Server.crews.mark_done(ended))
    expect minutes_done(bo) == 90
    expect bo.client.send(Server.history.done()).latest.map(it => "{it.title}: {it.crew}")
      == ["Rug: Ann, Bo", "Sofa: Ann, Bo"]
  })
}

test "someone can't move back in while their name is taken, and can once it's free" {
  play(() => {
    House { olga, bo, .. } = move_in()
    olga.client.send(Server.people.move_out(bo.id))
    since = checkpoint()
    olga.client.send(Server.people.invite("Bo", "bo2@example.com"))
    anonymous().send(Server.reset.set_password(mailed_code("bo2", since), "a-password"))

    moving_back = Server.people.move_back_in(bo.id)
    expect olga.refusal(moving_back) == "Someone here is already called Bo."
    expect anonymous().send(Server.account.sign_in("bo@example.com", "a-password")) fails _

    _ = signed_in("bo2").send(Server.account.rename(Edit.of("Bo", "Bob")))
    olga.client.send(moving_back)
    me = signed_in("bo").send(Server.household.home()).me
    expect me.id == bo.id and me.name == "Bo"
  })
}
