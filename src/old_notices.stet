// The notices that earlier releases queued. A queue, or a backup of one, may still have some.
import json { Json }
import ../share/job { Booking }
import ../share/span { Minute }
import ./notice { Kind, Letter, Notice, Words }
import ./state { Job }

// The first releases saved no `plan`. Only the news of a new time had a `fallback`.
pub data NoticeV1 {
  person_id: Text,
  job_id: Text,
  start: Int,
  is_on: Bool,
  subject: Text,
  text: Text,
  plan: Plan? = none,
  fallback: CallOff? = none,
}

pub data Plan { title: Text, booking: Booking }
pub data CallOff { subject: Text, text: Text, plan: Plan }

pub NoticeV1 is Json

pub fn NoticeV1.upgraded(self) -> Notice {
  kind: Kind = match (@plan, @is_on, @fallback) {
    (none, _, _) => :start_only(StartOnly {
      start: @start,
      is_on: @is_on,
      words: Words { subject: @subject, text: @text },
    })
    (some(plan), false, _) => :call_off(letter(plan, @subject, @text))
    (some(plan), true, none) => :confirmation(letter(plan, @subject, @text))
    (some(plan), true, some(left)) =>
      :new_time(letter(plan, @subject, @text), letter(left.plan, left.subject, left.text))
  }

  Notice { person_id: @person_id, job_id: @job_id, kind }
}

fn letter(plan: Plan, subject: Str, text: Str) -> Letter {
  Letter { title: plan.title, booking: plan.booking, words: Words { subject, text } }
}

// A confirmation if `is_on`, and otherwise a call-off. Its job's title, end and crew weren't saved,
// so it can't be made into a Letter.
pub data StartOnly { start: Int, is_on: Bool, words: Words }

// It's dropped once its time has begun, since there's no telling when that ends.
pub fn StartOnly.is_current(self, saved: Job?, person_id: Str, now: Minute) -> Bool {
  // Until then, nobody is left to turn up for a crew that they're no longer in.
  claim if not @is_on and saved?.booking?.crew.has(person_id) != true { result == (now < @start) }

  is_needed_then = saved?.span_for(person_id)?.start == @start
  now < @start and is_needed_then == @is_on
}
