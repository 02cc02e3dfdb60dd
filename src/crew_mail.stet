// Queues the mail to a crew, and hands it to the relay. notice.stet says whether a mail is still
// true, and notice_words.stet what it says.
import error
import smtp
import server/backend { Tx }
import server/jobs
import server/mail
import ../share/job { Booking }
import ../share/span { Minute, minute_of }
import ./crews { Proposal }
import ./mail_settings { Mailer }
import ./notice { Kind, Notice, Words }
import ./notice_words { letter, News }
import ./state { database, State }

data Notices {}

Notices is jobs.Queue {
  name = "crew_notices"
  Value = Notice
}

// The mail is queued in the change that it's about, so a crash can't save one without the other.
// Whoever made the change isn't told.
pub fn tell_crew(db: State, edit tx: Tx, about: Proposal, news: News) {
  Proposal { job_id, details, booking } = about
  told = letter(db, details.title, booking, news)
  kind: Kind = match news {
    :confirmed => :confirmation(told)
    :time_changed(from) =>
      :new_time(told, letter(db, details.title, Booking { ..booking, span: from }, :called_off))
    :called_off | :done_early(_) => :call_off(told)
  }

  for person_id in booking.crew.filter(id => id != tx.user_id) {
    Notices {}.add(edit tx, person_id, Notice { person_id, job_id, kind: copy kind })
  }
}

const sending = jobs.Options {
  max_concurrent_per_owner: 1,  // so that a mail can't overtake one that's on its way to the relay
  give_up: :not_ever,           // `send` drops a mail once its time has ended.
}

// Runs until the server stops. `account_mail.send_links` logs what's wrong with the settings.
pub fn send_notices() {
  (mailer, site_url) = (mail_settings.mailer(), mail_settings.site_url()) catch _ { return }
  Notices {}.run_calls(
    database,
    :one_peer,
    job => deliver(mailer, site_url, job.value),
    options: sending,
  )
}

// If this fails, it's called again later. By then the news may be stale, or its reader gone.
fn deliver(mailer: Mailer, site_url: Href, queued: Notice) {
  if send(mailer, site_url, queued) { return }
  if queued.fallback() is some(call_off) { _ = send(mailer, site_url, call_off) }
}

// Returns false if the notice has been dropped.
fn send(mailer: Mailer, site_url: Href, queued: Notice) -> Bool {
  claim before mail.try_send(_, _) { last Notice.is_current(queued, _, _) returned true }

  member = database.members().get(queued.person_id) else return false
  words = words_if_current(database.state(), queued, minute_of(Clock.now())) else return false

  // A leaver isn't mailed, but has to be told if they move back in, or they'd turn up.
  if member.disabled { fail jobs.again_in(10m) }

  address = smtp.Address.parse_international(member.name)
    else fail jobs.give_up(error.other("a housemate's address can't be mailed"))
  link: Href = "{site_url}/jobs/{queued.job_id}"
  message = smtp.Mail {
    sender: smtp.Mailbox { name: "Jobs for Several Hands", address: mailer.sender },
    to: [smtp.Mailbox { name: "", address }],
    subject: words.subject,
    text: "{words.text}\n\n{link}\n",
  }

  with mail.Transport = mailer.relay { jobs.require_sent(mail.try_send("", message)) }
  true
}

// What the mail says if it's sent now, or none if it's stale.
fn words_if_current(db: State, queued: Notice, now: Minute) -> Words? {
  if not queued.is_current(db.jobs.get(queued.job_id), now) { return none }
  notice_words.with_postscript(db, queued, now)
}
