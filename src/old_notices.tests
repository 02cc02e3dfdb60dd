// Each of these notices is in JSON that an earlier release wrote. Minute 600 is 10:00.
import ../share/job { Details }
import ../share/span { Span }
import ./notice_words { with_postscript }
import ./state { State }

fn confirmed(title: Text, start: Int) -> Job {
  booking = Booking { span: Span { start, end: start + 30 }, crew: ["ann", "bo"] }
  Job { details: Details { title }, listed_by: "ann", booking }
}

fn queued(is_on: Bool, rest: Str = "") -> Notice {
  json.decode_saved<Notice>(
    `{"person_id":"ann","job_id":"sofa","start":600,"subject":"Subject","text":"Text","is_on":`
      + "{is_on}{rest}}"
  )
}

const plan =
  `,"plan":{"title":"Sofa","booking":{"span":{"start":600,"end":630},"crew":["ann","bo"]}}`

const fallback = `,"fallback":{"subject":"Off","text":"Not at 9:00","plan":`
  + `{"title":"Sofa","booking":{"span":{"start":540,"end":570},"crew":["ann","bo"]}}}`

test "a notice that was queued with no plan is judged by its start" {
  from = each(600, 700)
  saved = confirmed("Sofa", from)
  expect queued(true).is_current(saved, 599) == (from == 600)
  expect queued(false).is_current(saved, 599) == (from == 700)
  expect not queued(each(true, false)).is_current(saved, 600)
}

test "a call-off with no plan says where its reader stands, but gives no title or other job" {
  var db = State {}
  db.jobs.put("sofa", confirmed("Couch", 720))
  db.jobs.put("other", confirmed("Couch", 780))
  expect with_postscript(db, queued(true), 0) == Words { subject: "Subject", text: "Text" }
  expect with_postscript(db, queued(false), 0).text
    == "Text\nYou're needed for it on Thursday 1 January, 12:00 to 12:30 UTC."
}

test "a notice that was queued with a plan keeps its kind, its words and what they're about" {
  told = Letter {
    title: "Sofa",
    booking: Booking { span: Span { start: 600, end: 630 }, crew: ["ann", "bo"] },
    words: Words { subject: "Subject", text: "Text" },
  }

  left = Letter {
    title: "Sofa",
    booking: Booking { ..told.booking, span: Span { start: 540, end: 570 } },
    words: Words { subject: "Off", text: "Not at 9:00" },
  }

  (read_back, kind): (Notice, Kind) = each(
    (queued(true, plan), :confirmation(told)),
    (queued(false, plan), :call_off(told)),
    (queued(true, plan + fallback), :new_time(told, left)),
  )

  expect read_back == Notice { person_id: "ann", job_id: "sofa", kind }
}
