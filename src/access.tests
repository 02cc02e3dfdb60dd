import calls { Seen }
import server/access_test { Customer }
import server/request_search
import server/scenarios { anonymous, TestClient }
import server/two_worlds
import ../share/job { Booking, Details }
import ./crews { Proposal }
import ./free_times
import ./helpers/accounts { id_of, invited, joined, signed_in }
import ./helpers/house { Resident, resident }
import ./helpers/times { between, Day, hours }
import ./jobs
import ./main { play }
import ./people

// This finds each export by itself, so it also covers any that's added later.
test "outsiders can use no route, and housemates none of the organizer's" with scenarios {
  set_time_limit(5m)
  access_test.run(play, set_up_users, [:shared("/*")])
}

test "no request breaks a rule, or panics" (seed: request_search.Seed) with scenarios {
  set_time_limit(10m)
  request_search.run(play, seed, set_up_users)
}

test "only organizers can tell what someone's email address is" with scenarios {
  set_time_limit(5m)
  two_worlds.run(play, worlds => {
    (organizer, bo) = (signed_in("admin"), resident("Bo"))
    bo.offer(:tue, "10:00", "12:00")
    _ = worlds.secretly_either(
      owner: organizer,
      outsiders: [bo.client, anonymous()],
      () => organizer.post_call(Server.people.invite("Ann", "ann@example.com")),
      () => organizer.post_call(Server.people.invite("Ann", "amy@example.com")),
    )
  })
}

test "a visitor, or someone who has moved out, can't tell when anyone is free" with scenarios {
  set_time_limit(5m)
  two_worlds.run(play, worlds => {
    (ann, bo) = (resident("Ann"), resident("Bo"))
    _ = bo.list(Details { title: "Move the sofa", required: [ann.id] })
    signed_in("admin").send(Server.people.move_out(bo.id))
    _ = worlds.secretly(
      owner: ann.client,
      outsiders: [bo.client, anonymous()],
      () => ann.client.post_call(Server.free_times.offer([between(:tue, "10:00", "12:00")])),
    )
  })
}

const for_housemates = """
  /_calls/* except /_calls/account/sign_in /_calls/reset/* /_calls/session /_calls/sign_out
  /_calls/household/is_empty
  """

fn set_up_users(name: Str) -> Customer {
  (housemate, signed_out, organizer) = (resident(name), joined("old-{name}"), signed_in("admin"))
  expect signed_out.post("/_calls/sign_out", "").status() == 204
  (moved_out, moved_out_id) = invited("left-{name}")
  organizer.send(Server.people.move_out(moved_out_id))
  organizer.send(Server.people.move_back_in(moved_out_id))
  organizer.send(Server.people.move_out(moved_out_id))
  withdraw_an_invitation(organizer, "new-{name}")
  crew = [housemate, resident("mate-{name}")]
  call_off_a_chain(organizer, crew)
  housemate.client.send(Server.crews.drop_out(confirm_a_job(organizer, crew, :fri)))
  housemate.client.send(Server.crews.mark_done(confirm_a_job(organizer, crew, :sat)))
  put_off_a_job(organizer, crew)
  _ = confirm_a_job(organizer, crew, :sun)
  edit_and_remove_a_job(crew)
  Customer {
    people: [housemate.client],
    staff: [organizer],
    staff_only: [
      "/_calls/people/*", "/_calls/crews/confirm", "/_calls/crews/change_time",
      "/_calls/crews/call_off", "/_calls/household/configure",
      "/_calls/household/zones", "/_calls/crews/due_job",
    ],
    refused: [(signed_out, for_housemates), (moved_out, for_housemates)],
  }
}

// This leaves another open, so that the search has one to withdraw.
fn withdraw_an_invitation(organizer: TestClient, name: Str) {
  invitation = Server.people.invite(name, "{name}@example.com")
  organizer.send(invitation)
  organizer.send(Server.people.withdraw(id_of(organizer, name)))
  organizer.send(invitation)
}

// The search replays this. So each job has its own day, or every replay would clash with the one
// that stays confirmed.
fn confirm_a_job(
  organizer: TestClient,
  people: [Resident],
  day: Day,
  after: List<Text> = [],
) -> Seen<Proposal> {
  crew = people.map(person => person.id)
  morning = hours("10:00", "12:00")
  details = Details { title: "Move the sofa", minutes: 60, required: crew, hours: morning, after }
  for person in people { person.offer(day, "10:00", "12:00") }

  job_id = people[0].list(details)
  booking = Booking { span: between(day, "10:00", "11:00"), crew }
  seen = Seen.of(Proposal { job_id, details, booking })
  organizer.send(Server.crews.confirm(seen))
  seen
}

// It's then called off, so that a replay finds both times free.
fn put_off_a_job(organizer: TestClient, people: [Resident]) {
  first = confirm_a_job(organizer, people, :mon)
  booking = Booking { ..first.value.booking, span: between(:mon, "11:00", "12:00") }
  expect organizer.send(Server.crews.due_job(first.value.job_id)) == first.value
  organizer.send(Server.crews.change_time(first, booking.span.start))
  organizer.send(Server.crews.call_off(Seen.of(Proposal { ..first.value, booking })))
}

fn call_off_a_chain(organizer: TestClient, people: [Resident]) {
  first = confirm_a_job(organizer, people, :tue)
  id = first.value.job_id
  for day in [Day.wed, :thu] { _ = confirm_a_job(organizer, people, day, after: [id]) }
  _ = organizer.send(Server.people.going_too(people[0].id))
  going = people[0].client.send(Server.crews.going_too(id))
  organizer.send(Server.crews.call_off(first, going.map(it => it.id)))
}

fn edit_and_remove_a_job(people: [Resident]) {
  listed = Details { title: "Beat the rug" }
  details = Details { ..listed, required: people.map(person => person.id) }
  id = people[0].list(listed)
  people[0].update(id, listed, details)
  people[0].client.send(Server.jobs.remove(Seen.of(jobs.Listing { id, details })))
}
