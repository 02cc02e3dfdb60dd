// The household that most scenes start from.
import calls { Edit, ExportCall }
import server/scenarios { TestClient, wait }
import ../../share/job { Details }
import ../../share/span { Span }
import ../account
import ../free_times
import ../household { Settings }
import ../jobs
import ../people
import ./accounts { id_of, invited, signed_in }
import ./times { between, Day }

pub data Resident { client: TestClient, id: Text }

// Olga is the organizer. The others joined in this order.
pub data House { olga: Resident, ann: Resident, bo: Resident, cy: Resident }

pub fn move_in() -> House {
  client = signed_in("admin")
  _ = client.send(Server.account.rename(Edit.of("Organizer", "Olga")))
  olga = Resident { client, id: id_of(client, "Olga") }
  House { olga, ann: resident("Ann"), bo: resident("Bo"), cy: resident("Cy") }
}

pub fn move_in_to_london() -> House {
  people = move_in()
  people.olga.set_zone("Europe/London")
  people
}

pub fn resident(name: Str) -> Resident {
  (client, id) = invited(name)
  Resident { client, id }
}

pub fn move_out_and_back(olga: Resident, edit person: Resident) {
  name = person.client.send(Server.household.home()).me.name
  olga.client.send(Server.people.move_out(person.id))
  wait(1m)
  olga.client.send(Server.people.move_back_in(person.id))
  person.client = signed_in(name)
}

pub fn Resident.offer(self, day: Day, from: Str, until: Str) {
  @client.send(Server.free_times.offer([between(day, from, until)]))
}

pub fn Resident.withdraw(self, day: Day, from: Str, until: Str) {
  @client.send(Server.free_times.withdraw([between(day, from, until)]))
}

pub fn Resident.free(self) -> List<Span> {
  schedules = @client.send(Server.free_times.everyone())
  schedules.first_where(it => it.person.id == @id)?.free else panic("not listed")
}

// Returns the job's id.
pub fn Resident.list(self, details: Details) -> Text { @client.send(Server.jobs.add(details)) }

pub fn Resident.update(self, id: Str, saved: Details, edited: Details) {
  _ = @client.send(Server.jobs.update(id, Edit.of(saved, edited)))
}

// Sends a call, and returns what they're told if it's refused.
pub fn Resident.refusal<T: Owned>(self, call: ExportCall<T>) -> Text? {
  _ = @client.send(call) catch error { return error.message }
  none
}

pub fn Resident.set_zone(self, zone: Str) {
  saved = @client.send(Server.household.home()).settings
  _ = @client.send(Server.household.configure(Edit.of(saved, Settings { ..saved, zone })))
}
