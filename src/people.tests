import tasks
import test_tabs { css }
import server/scenarios { anonymous, checkpoint, start, wait }
import ./helpers/accounts { id_of, invited, mailed_code, signed_in }
import ./household
import ./main { play }
import ./reset

test "the organizer invites someone, promotes them, and moves them out and back in"
    with scenarios, test_tabs {
  play(() => {
    (tab, since) = (signed_in("admin").open_tab("/people"), checkpoint())
    tab.type("Their name", "Ann")
    tab.type("Their email", "ann@example.com")
    tab.click("Send the invitation")
    expect tab.texts(css("td .badge")) == ["Organizer", "Invited"]
    anonymous().send(Server.reset.set_password(mailed_code("Ann", since), "a-password"))

    ann = signed_in("Ann")
    expect ann.send(Server.people.list()) fails e and e.kind is :forbidden
    tab.reload()
    tab.click("Change Ann")
    tab.click("Make an organizer")
    expect ann.send(Server.people.list()).size == 2

    tab.click("Change Ann")
    tab.click("Move out…")
    tab.click("Move out")
    expect tab.texts(css("td .badge")) == ["Organizer", "Moved out"]
    expect ann.send(Server.people.list()) fails e and e.kind is :signed_out

    tab.click("Change Ann")
    tab.click("Move back in")
    expect tab.texts(css("td .badge")) == ["Organizer", "Housemate"]
    expect signed_in("Ann").send(Server.people.list()) fails e and e.kind is :forbidden
  })
}

test "each organizer that a new ADMIN_EMAIL adds has a name of their own" with scenarios {
  play(() => {
    for name in ["second", "third"] { start(["ADMIN_EMAIL={name}@example.com"]) }
    expect signed_in("third").send(Server.people.list()).map(it => Text(it.name))
      == ["Organizer", "Organizer 2", "Organizer 3"]
  })
}

test "an organizer can move out another, even the first, but not themselves" with scenarios {
  play(() => {
    ((ann, ann_id), first) = (invited("Ann"), signed_in("admin"))
    first.send(Server.people.set_role(ann_id, :organizer))
    ann.send(Server.people.move_out(id_of(ann, "Organizer")))
    expect first.send(Server.people.list()) fails e and e.kind is :signed_out
    expect ann.send(Server.people.move_out(ann_id)) fails e and e.kind is :forbidden
  })
}

test "of two organizers who remove each other at once, one is left" with scenarios {
  play(() => {
    ((ann, ann_id), first) = (invited("Ann"), signed_in("admin"))
    first.send(Server.people.set_role(ann_id, :organizer))
    first_id = id_of(ann, "Organizer")
    racing = [
      (first, Server.people.set_role(ann_id, :housemate)),
      (ann, each(Server.people.set_role(first_id, :housemate), Server.people.move_out(first_id))),
    ]

    simulate(only: [], () => {
      replies = tasks.map_index(2, i => racing[i].0.post_call(racing[i].1))
      expect replies.count(reply => reply.status() == 200) == 1
    })
  })
}

test "nobody moves back into a full household, but a new ADMIN_EMAIL gets in" with scenarios {
  play(() => {
    (ann_id, organizer) = (invited("Ann").1, signed_in("admin"))
    organizer.send(Server.people.move_out(ann_id))
    for n in 2..=20 {
      organizer.send(Server.people.invite("No. {n}", "{n}@example.com"))
    }

    expect organizer.send(Server.people.move_back_in(ann_id)) fails e
      and e.message.contains("up to 20 people")
    start(["ADMIN_EMAIL=second@example.com"])
    expect signed_in("second").send(Server.people.list()).count(it => it.status != :moved_out) == 21
  })
}

test "a new link can be sent in a household of 21, but nobody else can be invited"
    with scenarios, test_tabs {
  play(() => {
    organizer = signed_in("admin")
    organizer.send(Server.people.invite("Di", "di@example.com"))
    for n in 3..=20 {
      organizer.send(Server.people.invite("No. {n}", "{n}@example.com"))
    }

    wait(1m)
    start(["ADMIN_EMAIL=second@example.com"])
    (tab, since) = (organizer.open_tab("/people"), checkpoint())
    tab.click("Change Di")
    tab.click("Send a new link")
    expect tab.is_visible("A new link is on its way to di@example.com.")
    anonymous().send(Server.reset.set_password(mailed_code("Di", since), "a-password"))
    expect signed_in("Di").send(Server.household.home()).housemates.size == 21
    expect organizer.send(Server.people.invite("Ed", "ed@example.com")) fails e
      and e.message.contains("up to 20 people")
  })
}

test "at any size, the limit refuses just what would add someone to a household of 20 or more"
    with scenarios {
  size = each(19, 20, 21, 22)
  play(() => {
    (ann_id, bo_id, organizer) = (invited("Ann").1, invited("Bo").1, signed_in("admin"))
    organizer.send(Server.people.move_out(bo_id))
    for n in 3..=size {
      if n <= 20 {
        organizer.send(Server.people.invite("No. {n}", "{n}@example.com"))
      } else {
        start(["ADMIN_EMAIL={n}@example.com"])
      }
    }

    (call, added) = each(
      (Server.people.invite("Ed", "ed@example.com"), 1),
      (Server.people.move_back_in(bo_id), 1),
      (Server.people.invite("No. 3", "3@example.com"), 0),
      (Server.people.move_back_in(ann_id), 0),
      (Server.people.set_role(ann_id, :organizer), 0),
      (Server.people.withdraw(id_of(organizer, "No. 3")), -1),
      (Server.people.move_out(ann_id), -1),
    )

    if added > 0 and size >= 20 {
      expect organizer.send(call) fails e and e.message.contains("up to 20 people")
    } else {
      organizer.send(call)
      expect organizer.send(Server.household.home()).housemates.size == size + added
    }
  })
}

test "a housemate has no link to the organizer's screen, and is turned away from it"
    with scenarios, test_tabs {
  play(() => {
    tab = invited("Ann").0.open_tab("/")
    expect tab.texts(css("nav a")) == ["Jobs", "My free times", "Done"]
    tab.visit("/people")
    expect tab.texts(css("h1")) == ["You don't have permission to do that."]
  })
}
