// The jobs that the tests of several files start from.
import calls { Seen }
import server/scenarios { wait }
import ../../share/job { Details }
import ../crews { Proposal }
import ./bookings { as_confirmed, book, change }
import ./house { House, move_in_to_london }

pub fn hour_long(title: Text, after: List<Text> = []) -> Details {
  Details { title, minutes: 60, after }
}

// ## The sofa

// Ann and Bo are free on Tuesday from 18:00 to 21:00, and on Saturday from 10:00 to 14:00. They're
// confirmed for the sofa on Tuesday at 18:00, and their emails have arrived.
pub fn confirm_sofa(details: Details = Details { title: "Sofa", minutes: 60 }) -> (House, Text) {
  home = move_in_to_london()
  for person in [home.ann, home.bo] {
    person.offer(:tue, "18:00", "21:00")
    person.offer(:sat, "10:00", "14:00")
  }

  id = book(home.olga, details).value.job_id
  wait(1m)
  (home, id)
}

// Bo and Cy are confirmed for it on Tuesday from 20:00 to 20:30.
pub fn confirm_mattress(home: House) -> Text {
  home.cy.offer(:tue, "20:00", "21:00")
  book(home.olga, Details { title: "Mattress", required: [home.bo.id, home.cy.id] }).value.job_id
}

// Ann, Bo and Cy are confirmed for Tuesday from 10:00 to 11:00.
pub fn confirm_sofa_for_three(home: House) -> Seen<Proposal> {
  home.olga.set_zone("Europe/London")
  for person in [home.ann, home.bo, home.cy] { person.offer(:tue, "10:00", "11:00") }
  book(home.olga, Details { ..hour_long("Sofa"), crew_size: 3 })
}

// What may happen to the sofa while someone is changing its time.
pub type Meanwhile = dropped_out | called_off | done | moved

// Returns what someone is told if they saw the sofa before this.
pub fn Meanwhile.happen(self, home: House, id: Str) -> Text {
  seen = as_confirmed(home.olga, id)
  match self {
    :dropped_out => home.bo.client.send(Server.crews.drop_out(seen))
    :called_off => home.olga.client.send(Server.crews.call_off(seen))
    :done => home.bo.client.send(Server.crews.mark_done(seen))
    :moved => change(home.olga, id, :tue, "20:00")
  }

  match self {
    :dropped_out | :called_off => "This job has no confirmed crew now."
    :done => "Bo has already marked that job done."
    :moved => "This job has meanwhile been given another time."
  }
}

// ## A chain

// The jobs' ids. The carpet comes after the room, and the bed after the carpet.
pub data Chain { people: House, room: Text, carpet: Text, bed: Text }

// On Saturday, Olga and Cy are free from 09:00, and Ann and Bo from 10:00. The room requires those
// two.
pub fn list_chain() -> Chain {
  people = move_in_to_london()
  House { olga, ann, bo, cy } = people
  for person in [olga, cy] { person.offer(:sat, "09:00", "14:00") }
  for person in [ann, bo] { person.offer(:sat, "10:00", "14:00") }
  room = ann.list(Details { ..hour_long("Room"), required: [ann.id, bo.id] })
  carpet = ann.list(hour_long("Carpet", [room]))
  Chain { people, room, carpet, bed: ann.list(hour_long("Bed", [carpet])) }
}
