import server/access_test { Customer }
import server/scenarios { anonymous }
import server/two_worlds
import ./account { joined, signed_in }
import ./main { play }
import ./people { invited }

// This finds each export by itself, so it also covers any that's added later.
test "outsiders can use no route, and housemates none of the organizer's" with scenarios {
  set_time_limit(5m)
  access_test.run(play, set_up_users, [:shared("/*")])
}

test "only organizers can tell what someone's email address is" with scenarios {
  set_time_limit(5m)
  two_worlds.run(play, worlds => {
    (organizer, bo) = (signed_in("admin"), joined("Bo"))
    _ = worlds.secretly_either(
      owner: organizer,
      outsiders: [bo, anonymous()],
      () => organizer.post_call(Server.people.invite("Ann", "ann@example.com")),
      () => organizer.post_call(Server.people.invite("Ann", "amy@example.com")),
    )
  })
}

const for_housemates = """
  /_calls/* except /_calls/account/sign_in /_calls/reset/* /_calls/session /_calls/sign_out
  /_calls/household/is_empty
  """

fn set_up_users(name: Str) -> Customer {
  (housemate, signed_out, organizer) = (joined(name), joined("old-{name}"), signed_in("admin"))
  expect signed_out.post("/_calls/sign_out", "").status() == 204
  (moved_out, moved_out_id) = invited("left-{name}")
  organizer.send(Server.people.move_out(moved_out_id))
  Customer {
    people: [housemate],
    staff: [organizer],
    staff_only: ["/_calls/people/*", "/_calls/household/configure", "/_calls/household/zones"],
    refused: [(signed_out, for_housemates), (moved_out, for_housemates)],
  }
}
