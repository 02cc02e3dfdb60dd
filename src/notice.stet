// A mail to one of a crew as it waits in the queue, and whether it's still true.
import json { Json }
import ../share/job { Booking }
import ../share/span { Minute }
import ./old_notices { NoticeV1, StartOnly }
import ./state { Job }

pub data Notice { person_id: Text, job_id: Text, kind: Kind }

pub Notice is Json {
  is_saved = true
  version = 2
  fn upgrade(take old: NoticeV1) -> Notice { old.upgraded() }
}

// A `call_off` says that its reader isn't needed at its time, which may be because the job is done.
pub type Kind =
  | confirmation(Letter)
  | new_time(news: Letter, call_off_of_old_time: Letter)
  | call_off(Letter)
  | start_only(StartOnly)

// A mail's words, and the title, time and crew that they're about.
pub data Letter { title: Text, booking: Booking, words: Words }

pub data Words { subject: Text, text: Text }

// Whether it should still be sent, given its job as that's saved now.
pub fn Notice.is_current(self, saved: Job?, now: Minute) -> Bool {
  // A time is given until it has ended, and just if its title, times and crew are all still right.
  claim if @kind is :confirmation(told) | :new_time(told, _) {
    is_as_told = saved?.details.title == told.title and saved?.booking == told.booking
    result == (now < told.booking.span.end and is_as_told)
  }

  // A time is taken back until it has ended, and just if it no longer stands as its reader knew it.
  claim if @kind is :call_off(told) {
    is_in_crew = saved?.booking?.crew.has(@person_id) == true
    is_as_told = saved?.details.title == told.title and saved?.booking?.span == told.booking.span
    result == (now < told.booking.span.end and not (is_in_crew and is_as_told))
  }

  match @kind {
    :confirmation(told) | :new_time(told, _) =>
      told.booking.is_due(now) and told.has_title_of(saved) and saved?.booking == told.booking
    :call_off(told) => {
      stands = told.has_title_of(saved) and saved?.span_for(@person_id) == told.booking.span
      told.booking.is_due(now) and not stands
    }
    :start_only(told) => told.is_current(saved, @person_id, now)
  }
}

pub fn Letter.has_title_of(self, saved: Job?) -> Bool { saved?.details.title == @title }

// What's sent in its place if it has gone stale. Someone who never hears of a new time may have
// nothing else to stop them from turning up at the old one.
pub fn Notice.fallback(self) -> Notice? {
  :new_time(_, call_off) = @kind else return none
  Notice { ..self, kind: :call_off(call_off) }
}
