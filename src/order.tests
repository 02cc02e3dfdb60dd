import calls { Edit, Seen }
import tasks
import server/scenarios
import ../share/job { Details }
import ./house { House, move_in_to_london }
import ./jobs { Listing }
import ./main { play }

with scenarios

// The jobs' ids. The carpet comes after the room, and the bed after the carpet.
pub data Chain { people: House, room: Text, carpet: Text, bed: Text }

pub fn hour_long(title: Text, after: List<Text> = []) -> Details {
  Details { title, minutes: 60, after }
}

// On Saturday, Olga and Cy are free from 09:00, and Ann and Bo from 10:00. The room requires those
// two.
pub fn list_chain() -> Chain {
  people = move_in_to_london()
  House { olga, ann, bo, cy } = people
  for person in [olga, cy] { person.offer(:sat, "09:00", "14:00") }
  for person in [ann, bo] { person.offer(:sat, "10:00", "14:00") }
  room = ann.list(Details { ..hour_long("Room"), required: [ann.id, bo.id] })
  carpet = ann.list(hour_long("Carpet", [room]))
  Chain { people, room, carpet, bed: ann.list(hour_long("Bed", [carpet])) }
}

const circular = "A job can't come after itself, or after a job that has to follow it."

test "a job can't come after itself, even through others, unless one of those has left the list" {
  play(() => {
    Chain { people, room, carpet, bed } = list_chain()
    ann = people.ann
    saved = ann.client.send(Server.jobs.to_edit(room))
    for id in [room, carpet, bed] {
      expect ann.update(room, saved, Details { ..saved, after: [id] }) fails e
        and e.message == circular
      expect ann.client.send(Server.jobs.to_edit(room)) == saved
    }

    listing = Listing { id: carpet, details: hour_long("Carpet", [room]) }
    ann.client.send(Server.jobs.remove(Seen.of(listing)))
    ann.update(room, saved, Details { ..saved, after: [bed] })
  })
}

test "of two edits that would make a circle between them, exactly one is saved" {
  play(() => {
    House { olga, ann, .. } = move_in_to_london()
    (editors, plain) = ([olga, ann], hour_long("A job"))
    ids = [ann.list(plain), ann.list(plain)]
    simulate(only: [], () => {
      refusals = tasks.map_index(2, i => {
        change = Edit.of(plain, Details { ..plain, after: [ids[1 - i]] })
        editors[i].refusal(Server.jobs.update(ids[i], change))
      })

      expect refusals.filter_map(it => it) == [circular]
    })
  })
}

test "a job comes after up to five others, and one that has left the list doesn't count" {
  play(() => {
    (ann, plain) = (move_in_to_london().ann, hour_long("A job"))
    six = List.filled_by(6, _ => ann.list(plain))
    (after_five, after_six) = (hour_long("Last", six[..5]), hour_long("Last", six))
    too_many = "A job can come after up to 5 others."
    expect ann.list(after_six) fails e and e.message == too_many
    id = ann.list(after_five)
    expect ann.update(id, after_five, after_six) fails e and e.message == too_many

    ann.client.send(Server.jobs.remove(Seen.of(Listing { id: six[0], details: plain })))
    ann.update(id, after_five, after_six)
    expect ann.client.send(Server.jobs.to_edit(id)).after == six[1..]
  })
}
