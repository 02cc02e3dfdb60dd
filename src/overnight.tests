// How pages and emails give a time that ends on a later day.
import test_tabs { css }
import server/scenarios { checkpoint, last_as_reply, wait }
import ../share/job { Details }
import ../share/span { Span }
import ./board { book }
import ./free_times
import ./house { at, House, move_in }
import ./main { play }

with scenarios, test_tabs

test "a job that runs past midnight names the next day, and one that ends at midnight doesn't" {
  (minutes, on_page, in_mail) =
    each((180, "Sun, Mar 7, 1:00 AM", "Sunday 7 March, 01:00"), (120, "12:00 AM", "00:00"))
  play(() => {
    House { olga, ann, bo, .. } = move_in()
    olga.set_zone("Europe/London")
    night = Span { start: at(:sat, "22:00"), end: at(:sun, "02:00") }
    for person in [ann, bo] { person.client.send(Server.free_times.offer([night])) }
    since = checkpoint()
    id = book(olga, Details { title: "Sofa", minutes }).value.job_id

    tab = ann.client.open_tab("/")
    expect tab.texts(css(".when")) == ["Sat, Mar 6, 10:00 PM – {on_page}"]
    tab.visit("/jobs/{id}")
    expect tab.texts(css("#status h2")) == ["Sat, Mar 6, 10:00 PM – {on_page}"]

    wait(20s)
    mails = since.outgoing_calls("MAIL ann@example.com")
    shift = "“Sofa” on Saturday 6 March, 22:00 to {in_mail} GMT"
    expect mails.map(it => it.header("subject")) == ["You're helping with {shift}"]
    expect last_as_reply(mails).body.starts_with("You're confirmed for {shift}.")
  })
}
