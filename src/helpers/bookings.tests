// Looks up a job's crew, confirms one, and changes its time.
import calls { Seen }
import ../../share/job { Booking, Details }
import ../board { Stage }
import ../crews { Proposal }
import ./house { Resident }
import ./times { at, between, Day }

pub fn stage(viewer: Resident, id: Str) -> Stage {
  viewer.client.send(Server.board.closeup(id)).card.stage
}

pub fn booking(day: Day, from: Str, until: Str, crew: [Resident]) -> Booking {
  Booking { span: between(day, from, until), crew: crew.map(it => it.id) }
}

// The job as it's saved now, with this booking.
pub fn proposal(viewer: Resident, job_id: Str, proposed: Booking) -> Seen<Proposal> {
  details = viewer.client.send(Server.board.closeup(job_id)).card.details
  Seen.of(Proposal { job_id, details, booking: proposed })
}

// The job and its crew as they're saved now.
pub fn as_confirmed(viewer: Resident, id: Str) -> Seen<Proposal> {
  :confirmed(confirmed) = stage(viewer, id) else panic("it has no crew")
  proposal(viewer, id, confirmed)
}

// Has the organizer confirm whatever is suggested for a job.
pub fn confirm(organizer: Resident, id: Str) -> Seen<Proposal> {
  :suggested(suggestion) = stage(organizer, id) else panic("nothing is suggested")
  seen = proposal(organizer, id, suggestion)
  organizer.client.send(Server.crews.confirm(seen))
  seen
}

// The same for a new job, which they list first.
pub fn book(organizer: Resident, details: Details) -> Seen<Proposal> {
  confirm(organizer, organizer.list(details))
}

pub fn change(organizer: Resident, id: Str, day: Day, clock: Str) {
  organizer.client.send(Server.crews.change_time(as_confirmed(organizer, id), at(day, clock)))
}
