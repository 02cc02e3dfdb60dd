import test_tabs { css }
import server/scenarios { kill, start, wait }
import ../share/job { Details }
import ./crews
import ./helpers/bookings { book }
import ./helpers/house { House, move_in, resident }
import ./main { play }

with scenarios, test_tabs

test "a new household has no history, and nobody has helped" {
  play(() => {
    tab = resident("Ann").client.open_tab("/done")
    expect tab.is_visible("0 jobs so far.")
    expect tab.texts(css("#standings li small")) == ["0 min", "0 min"]
  })
}

test "the history has the last to be done first, and the bars add up each person's minutes" {
  play(() => {
    House { olga, ann, bo, cy } = move_in()
    for person in [olga, ann, bo, cy] { person.offer(:tue, "10:00", "14:00") }
    rug = book(olga, Details { title: "Rug", minutes: 20, required: [ann.id, bo.id] })
    sofa = book(olga, Details { title: "Sofa", minutes: 70, required: [olga.id, ann.id] })
    _ = book(olga, Details { title: "Shelf", minutes: 30, required: [olga.id, cy.id] })
    ann.client.send(Server.crews.mark_done(sofa))
    wait(48h)
    ann.client.send(Server.crews.mark_done(rug))
    kill()
    start([])

    tab = cy.client.open_tab("/done")
    expect tab.is_visible("2 jobs so far.")
    expect tab.texts(css("tbody tr"))
      == ["Rug Ann, Bo Mar 3, 2027 20 min", "Sofa Olga, Ann Mar 1, 2027 1 h 10 min"]
    expect tab.texts(css("#standings .name")) == ["Bo", "Cy", "Ann", "Olga"]
    expect tab.texts(css("#standings li small")) == ["20 min", "30 min", "1 h 30 min", "1 h 40 min"]

    whole = tab.bounding_box(css("#standings li:last-child .bar")).width
    parts = tab.bounding_boxes(css("#standings li:last-child .bar div"))
    expect parts.map(part => (part.width / whole).to_fixed(2)) == ["0.70", "0.30"]
  })
}

test "the totals count the jobs that are too old to be listed" {
  set_time_limit(2m)
  play(() => {
    House { olga, ann, bo, .. } = move_in()
    for person in [ann, bo] { person.offer(:tue, "10:00", "12:00") }
    for number in 1..=201 {
      ann.client.send(Server.crews.mark_done(book(olga, Details { title: "No. {number}" })))
    }

    kill()
    start([])
    shown = ann.client.send(Server.history.done())
    expect shown.total == 201 and shown.latest.size == 200 and shown.latest[0].title == "No. 201"
    expect ann.client.send(Server.history.standings()).map(it => it.minutes_done)
      == [0, 0, 6030, 6030]
  })
}
