// Tells a crew by email when it's confirmed or called off, or its job has a new time or is done
// early.
import error
import json { Json }
import smtp
import unicode
import server/backend { Tx }
import server/jobs
import server/mail
import ../share/job { Booking }
import ../share/span { minute_of, moment_of, Span }
import ./account { name_key }
import ./board_spec
import ./crews { Proposal }
import ./household
import ./mail_settings { Mailer }
import ./state { database, Job, Name, State }

// `is_on` says whether the mail is to confirm the job at `start`, or to say that its reader isn't
// needed then. `plan` is none in a notice that an earlier release queued. Only a mail about a new
// time has a `fallback`.
data Notice {
  person_id: Text,
  job_id: Text,
  start: Int,
  is_on: Bool,
  subject: Text,
  text: Text,
  plan: Plan? = none,
  fallback: CallOff? = none,
}

// What a mail says about its job.
data Plan { title: Text, booking: Booking }

// The call-off of a job's old time. It's sent if the news of the new one goes stale, since nothing
// else may be left to stop its reader from turning up then.
data CallOff { subject: Text, text: Text, plan: Plan }

Notice is Json { is_saved = true }

data Notices {}

Notices is jobs.Queue {
  name = "crew_notices"
  Value = Notice
}

pub type News = confirmed | time_changed(from: Span) | called_off | done_early(marked_by: Name)

// The mail is queued in the change that it's about, so a crash can't save one without the other.
// Whoever made the change isn't told.
pub fn tell_crew(db: State, edit tx: Tx, about: Proposal, news: News) {
  Proposal { job_id, details, booking } = about
  (subject, text) = words(db, details.title, booking, news)
  var fallback: CallOff? = none
  if news is :time_changed(from) {
    left = Plan { title: details.title, booking: Booking { ..booking, span: from } }
    call_off = words(db, left.title, left.booking, :called_off)
    fallback = CallOff { subject: call_off.0, text: call_off.1, plan: left }
  }

  (is_on, start) = (news is :confirmed | :time_changed(_), booking.span.start)
  for person_id in booking.crew.filter(id => id != tx.user_id) {
    plan = Plan { title: details.title, booking }
    notice = Notice {
      person_id,
      job_id,
      start,
      is_on,
      subject,
      text,
      plan,
      fallback: copy fallback,
    }

    Notices {}.add(edit tx, person_id, notice)
  }
}

// Returns a mail's subject and text.
fn words(db: State, title: Str, booking: Booking, news: News) -> (Text, Text) {
  crew = booking.crew.filter_map(id => Text(try db.people.get(id)?.name)).join(", ")

  // Mails can arrive in any order, so each names its job and its time.
  (job, when) = (quoted(title), describe(db, booking.span))
  shift = "{job} on {when}"
  match news {
    :confirmed =>
      ("You're helping with {shift}", "You're confirmed for {shift}. The crew is {crew}.")
    :time_changed(from) => (
      "New time: {shift}",
      "{job} is now on {when}, instead of {describe(db, from)}. The crew is still {crew}.",
    )
    :called_off => ("Called off: {shift}", "You're no longer needed for {shift}.")
    :done_early(name) => (
      "Already done: {shift}",
      "{shift} is already done, and doesn't need you then. {on_one_line(name)} marked it done.",
    )
  }
}

fn quoted(title: Str) -> Text { "“{on_one_line(title)}”" }

// A mail can't be sent if its subject has a control character.
fn on_one_line(title: Str) -> Text {
  unicode.split_where(title, it => it < ' ' or it == '\u{7f}').join(" ")
}

fn describe(db: State, span: Span) -> Text {
  home = household.zone_of(db)
  (start, end) = (moment_of(span.start), moment_of(span.end))

  // A span that ends at midnight has no minute in the next day.
  is_in_one_day = home.to_local(end - 1m).date == home.to_local(start).date
  until = home.format(if is_in_one_day { "%H:%M %Z" } else { "%A %-d %B, %H:%M %Z" }, end)

  // The end's label stands for both, unless the clocks change in between.
  label = if home.format("%z", start) == home.format("%z", end) { "" } else { " %Z" }
  "{home.format("%A %-d %B, %H:%M{label}", start)} to {until}"
}

const sending = jobs.Options {
  max_concurrent_per_owner: 1,  // so that a mail can't overtake one that's on its way to the relay
  give_up: :not_ever,           // `send` drops a mail once its time has ended.
}

// Runs until the server stops. `account_mail.send_links` logs what's wrong with the settings.
pub fn send_notices() {
  (mailer, site_url) = (mail_settings.mailer(), mail_settings.site_url()) catch _ { return }
  Notices {}.run_calls(
    database,
    :one_peer,
    job => deliver(mailer, site_url, job.value),
    options: sending,
  )
}

// Whether it should still be sent, given its job as that's saved now.
fn Notice.is_current(self, saved: Job?, now: Int) -> Bool {
  // Nobody is told about a time that has ended.
  claim if @plan is some(plan) and plan.booking.span.end <= now { not result }

  // Until then, a confirmation is sent just if its title, times and crew are all still right.
  claim if @is_on and @plan is some(plan) and now < plan.booking.span.end {
    result == (saved?.booking == plan.booking and saved?.details.title == plan.title)
  }

  // A time that's still to come is taken back just if it no longer stands as its reader knew it.
  claim if not @is_on and @plan is some(plan) and now < plan.booking.span.end {
    is_in_crew = saved?.booking?.crew.has(@person_id) == true
    is_as_told = saved?.details.title == plan.title and saved?.booking?.span == plan.booking.span
    result == not (is_in_crew and is_as_told)
  }

  claim if not @is_on and saved?.booking?.crew.has(@person_id) != true {
    result == (now < (@plan?.booking.span.end else @start))
  }

  confirmed = saved?.span_for(@person_id)
  told = @plan else return now < @start and (confirmed?.start == @start) == @is_on
  if told.booking.span.end <= now { return false }
  has_title = saved?.details.title == told.title
  if not @is_on { return not (has_title and confirmed == told.booking.span) }
  has_title and saved?.booking == told.booking
}

// What the mail says if it's sent now, or none if it's stale. One that takes back a time may be the
// last to arrive, so it also gives the times that stand.
fn Notice.text_at(self, db: State, now: Int) -> Text? {
  if not @is_current(db.jobs.get(@job_id), now) { return none }

  var lines: List<Text> = [copy @text]
  if not @is_on { lines.push(@standing(db, now)) }
  if not @is_on or @fallback is not none { lines.append(@namesakes(db, now)) }
  lines.join("\n")
}

const not_needed = "You aren't needed for it at any time to come."

fn Notice.standing(self, db: State, now: Int) -> Text {
  // Nobody is told to stay away from a job that still needs them, and anyone else is.
  claim (result == not_needed) == every minute: Int {
    if minute >= now and db.jobs.row(@job_id) is some(job) {
      not board_spec.is_working_on(job, @person_id, minute)
    }
  }

  job = db.jobs.get(@job_id) else return not_needed
  span = job.span_for(@person_id) else return not_needed
  if span.end <= now { return not_needed }

  prove board_spec.is_working_on(job, @person_id, span.end - 1)
  when = describe(db, span)
  if @plan is some(told) and told.title != job.details.title {
    "It's now called {quoted(job.details.title)}, and you're needed for it on {when}."
  } else {
    "You're needed for it on {when}."
  }
}

// A reader knows a job by its title, and could take the mail for news of another that has the same.
fn Notice.namesakes(self, db: State, now: Int) -> List<Text> {
  known_as = name_key(@plan?.title else return [])
  db.jobs.all().to_list().filter_map(((id, job)) => {
    (title, span) = (job.details.title, try job.span_for(@person_id))
    if id == @job_id or span.end <= now or name_key(title) != known_as { return none }
    "Another job called {quoted(title)} does need you, on {describe(db, span)}."
  })
}

// If this fails, it's called again later. By then the news may be stale, or its reader gone.
fn deliver(mailer: Mailer, site_url: Href, notice: Notice) {
  if send(mailer, site_url, notice) { return }

  CallOff { subject, text, plan } = notice.fallback else return
  start = plan.booking.span.start
  call_off = Notice { ..notice, start, is_on: false, subject, text, plan, fallback: none }
  _ = send(mailer, site_url, call_off)
}

// Returns false if the notice has been dropped.
fn send(mailer: Mailer, site_url: Href, notice: Notice) -> Bool {
  claim before mail.try_send(_, _) { last Notice.is_current(notice, _, _) returned true }

  member = database.members().get(notice.person_id) else return false
  text = notice.text_at(database.state(), minute_of(Clock.now())) else return false

  // A leaver isn't mailed, but has to be told if they move back in, or they'd turn up.
  if member.disabled { fail jobs.again_in(10m) }

  address = smtp.Address.parse_international(member.name)
    else fail jobs.give_up(error.other("a housemate's address can't be mailed"))
  link: Href = "{site_url}/jobs/{notice.job_id}"
  message = smtp.Mail {
    sender: smtp.Mailbox { name: "Jobs for Several Hands", address: mailer.sender },
    to: [smtp.Mailbox { name: "", address }],
    subject: notice.subject,
    text: "{text}\n\n{link}\n",
  }

  with mail.Transport = mailer.relay { jobs.require_sent(mail.try_send("", message)) }
  true
}
