// Follows the example in README.md, a step at a time. Olga's address here is admin@example.com.
import test_tabs { css, open_tab }
import server/scenarios { checkpoint }
import ./helpers/accounts { mailed_code, sign_in_by_form }
import ./helpers/inbox { inboxes }
import ./helpers/my_times { type_in }
import ./main { play }

test "README.md's example goes from an empty server to a sofa that's done"
    with scenarios, test_tabs {
  set_time_limit(2m)
  play(() => {
    olga = open_tab("/")
    sign_in_by_form(olga, "admin", "a-password")
    olga.click("say what you're called")
    olga.type("Your name", "Olga")
    olga.click("Save your name")

    invited_at = checkpoint()
    olga.click("Household")
    olga.type("Time zone", "Europe/London")
    olga.click("Save the household")
    olga.type("Their name", "Ann")
    olga.type("Their email", "ann@example.com")
    olga.click("Send the invitation")

    ann = open_tab("/reset#{mailed_code("ann", invited_at)}", browser: "private window")
    ann.type("Password", "another-long-password")
    ann.click("Set password")
    ann.click("Sign in with it")
    sign_in_by_form(ann, "ann", "another-long-password")

    for tab in [olga, ann] {
      tab.click("My free times")
      type_in(tab, "2027-03-02", "18:00", "20:00")
    }

    olga.click("Jobs")
    olga.click("List a job")
    olga.type("What needs doing?", "Move the sofa")
    olga.click("List the job")
    expect olga.texts(css("#status h2")) == ["Tomorrow, 6:00 PM – 6:30 PM"]
    expect olga.texts(css("#status .name")) == ["Olga", "Ann"]

    confirmed_at = checkpoint()
    olga.click("Confirm")
    expect inboxes(confirmed_at).subjects("ann")
      == ["You're helping with “Move the sofa” on Tuesday 2 March, 18:00 to 18:30 GMT"]

    ann.click("Jobs")
    ann.click("Mark done: Move the sofa")
    ann.click("Yes, it's done")
    ann.click("Done")
    expect ann.texts(css("tbody tr"))[0].starts_with("Move the sofa Olga, Ann")
    expect ann.texts(css("tbody tr"))[0].ends_with("30 min")
  })
}
