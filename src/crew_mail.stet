// Tells a crew by email when it's confirmed or called off.
import error
import json { Json }
import smtp
import server/backend { Tx }
import server/jobs
import server/mail
import ../share/span { moment_of, Span }
import ./crews { Proposal }
import ./household
import ./mail_settings { Mailer }
import ./state { database, State }

// `is_on` says whether the mail is to confirm the job at `start`, or to call it off.
data Notice { person_id: Text, job_id: Text, start: Int, is_on: Bool, subject: Text, text: Text }

Notice is Json { is_saved = true }

data Notices {}

Notices is jobs.Queue {
  name = "crew_notices"
  Value = Notice
}

// The mail is queued in the change that it's about, so a crash can't save one without the other.
// Whoever made the change isn't told.
pub fn tell_crew(db: State, edit tx: Tx, about: Proposal, is_on: Bool) {
  Proposal { job_id, details, booking } = about
  when = describe(db, booking.span)
  crew = booking.crew.filter_map(id => Text(try db.people.get(id)?.name)).join(", ")
  (subject, text) = if is_on {
    (
      "You're helping on {when}",
      "You're confirmed for “{details.title}” on {when}. The crew is {crew}.",
    )
  } else {
    ("Called off: {when}", "“{details.title}” is back on the list, so you aren't needed on {when}.")
  }

  for person_id in booking.crew.filter(id => id != tx.user_id) {
    notice = Notice { person_id, job_id, start: booking.span.start, is_on, subject, text }
    Notices {}.add(edit tx, person_id, notice)
  }
}

fn describe(db: State, span: Span) -> Text {
  home = household.zone_of(db)
  start = home.format("%A %-d %B, %H:%M", moment_of(span.start))
  "{start} to {home.format("%H:%M %Z", moment_of(span.end))}"
}

// Runs until the server stops. `account_mail.send_links` logs what's wrong with the settings.
pub fn send_notices() {
  (mailer, site_url) = (mail_settings.mailer(), mail_settings.site_url()) catch _ { return }
  Notices {}.run_calls(database, :one_peer, job => send(mailer, site_url, job.value))
}

// If this fails, it's called again later. By then the news may be stale, or its reader gone.
fn send(mailer: Mailer, site_url: Href, notice: Notice) {
  member = database.members().get(notice.person_id) else return
  confirmed = database.state().jobs.get(notice.job_id)?.span_for(notice.person_id)
  if member.disabled or (confirmed?.start == notice.start) != notice.is_on { return }

  address = smtp.Address.parse_international(member.name)
    else fail jobs.give_up(error.other("a housemate's address can't be mailed"))
  link: Href = "{site_url}/jobs/{notice.job_id}"
  message = smtp.Mail {
    sender: smtp.Mailbox { name: "Jobs for Several Hands", address: mailer.sender },
    to: [smtp.Mailbox { name: "", address }],
    subject: notice.subject,
    text: "{notice.text}\n\n{link}\n",
  }

  with mail.Transport = mailer.relay { jobs.require_sent(mail.try_send("", message)) }
}
