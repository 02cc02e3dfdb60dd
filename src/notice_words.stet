// All that a mail to a crew says. Its news is worded as it's queued, with the names and the zone of
// that moment. A postscript is worded as it's sent, since that has to be true then.
import unicode
import ../share/job { Booking }
import ../share/span { Minute, moment_of, Span }
import ./account { name_key }
import ./household
import ./notice { Letter, Notice, Words }
import ./schedule_spec
import ./state { Name, State }

// ## As it's queued

pub type News = confirmed | time_changed(from: Span) | called_off | done_early(marked_by: Name)

pub fn letter(db: State, title: Str, booking: Booking, news: News) -> Letter {
  crew = booking.crew.filter_map(id => Text(try db.people.get(id)?.name)).join(", ")

  // Mails can arrive in any order, so each names its job and its time.
  (job, when) = (quoted(title), describe(db, booking.span))
  shift = "{job} on {when}"
  (subject, text): (Text, Text) = match news {
    :confirmed =>
      ("You're helping with {shift}", "You're confirmed for {shift}. The crew is {crew}.")
    :time_changed(from) => (
      "New time: {shift}",
      "{job} is now on {when}, instead of {describe(db, from)}. The crew is still {crew}.",
    )
    :called_off => ("Called off: {shift}", "You're no longer needed for {shift}.")
    :done_early(name) => (
      "Already done: {shift}",
      "{shift} is already done, and doesn't need you then. {on_one_line(name)} marked it done.",
    )
  }

  Letter { title, booking, words: Words { subject, text } }
}

// ## As it's sent

// A mail that takes back a time may be the last to arrive, so it also gives the times that stand.
pub fn with_postscript(db: State, queued: Notice, now: Minute) -> Words {
  Notice { person_id, job_id, kind } = queued
  (words, postscript): (Words, List<Text>) = match kind {
    :confirmation(told) => (told.words, [])
    :new_time(told, _) => (told.words, namesakes(db, person_id, job_id, told.title, now))
    :call_off(told) => {
      is_renamed = not told.has_title_of(db.jobs.get(job_id))
      others = namesakes(db, person_id, job_id, told.title, now)
      (told.words, [standing(db, person_id, job_id, now, is_renamed: is_renamed)] + others)
    }
    // It has no title to compare with any job's.
    :start_only(told) =>
      (told.words, if told.is_on { [] } else { [standing(db, person_id, job_id, now)] })
  }

  Words { ..words, text: ([words.text] + postscript).join("\n") }
}

const not_needed = "You aren't needed for it at any time to come."

fn standing(db: State, person_id: Str, job_id: Str, now: Minute, is_renamed: Bool = false) -> Text {
  // Nobody is told to stay away from a job that still needs them, and anyone else is.
  claim (result == not_needed) == every minute: Int {
    if minute >= now and db.jobs.row(job_id) is some(job) {
      not schedule_spec.is_working_on(job, person_id, minute)
    }
  }

  job = db.jobs.get(job_id) else return not_needed
  span = job.due_span_for(person_id, now) else return not_needed
  prove schedule_spec.is_working_on(job, person_id, span.end - 1)
  when = describe(db, span)
  if is_renamed {
    "It's now called {quoted(job.details.title)}, and you're needed for it on {when}."
  } else {
    "You're needed for it on {when}."
  }
}

// A reader knows a job by its title, and could take the mail for news of another that has the same.
fn namesakes(db: State, person_id: Str, job_id: Str, known_as: Str, now: Minute) -> List<Text> {
  key = name_key(known_as)
  db.jobs.all().to_list().filter_map(((id, job)) => {
    (title, span) = (job.details.title, try job.due_span_for(person_id, now))
    if id == job_id or name_key(title) != key { return none }
    "Another job called {quoted(title)} does need you, on {describe(db, span)}."
  })
}

// ## Titles and times

fn quoted(title: Str) -> Text { "“{on_one_line(title)}”" }

// A mail can't be sent if its subject has a control character.
fn on_one_line(title: Str) -> Text {
  unicode.split_where(title, it => it < ' ' or it == '\u{7f}').join(" ")
}

fn describe(db: State, span: Span) -> Text {
  home = household.zone_of(db)
  (start, end) = (moment_of(span.start), moment_of(span.end))

  // A span that ends at midnight has no minute in the next day.
  is_in_one_day = home.to_local(end - 1m).date == home.to_local(start).date
  until = home.format(if is_in_one_day { "%H:%M %Z" } else { "%A %-d %B, %H:%M %Z" }, end)

  // The end's label stands for both, unless the clocks change in between. The offsets are compared
  // as text because the proofs of the rules read this for each change that queues a mail. With
  // `offset_at` here, five of those for moving someone out ran out of search.
  label = if home.format("%z", start) == home.format("%z", end) { "" } else { " %Z" }
  "{home.format("%A %-d %B, %H:%M{label}", start)} to {until}"
}
