// What a job asks for, and what it takes to satisfy it. A form shows the message that follows each
// `where`.
import ./limits { Dates, Hours }
import ./span { Minute, Span }

pub const max_housemates = 20
pub const max_earlier_jobs = 5

pub type Title = Text
  where not it.is_blank() and it.char_count() <= 80, "Name the job, in up to 80 characters."

pub type Note = Text where it.char_count() <= 500, "Keep the note to 500 characters."
pub type Length = Int where 1 <= it <= 1440, "Enter from 1 to 1,440 minutes."
pub type CrewSize = Int where 2 <= it <= max_housemates, "A job takes from 2 to 20 people."

// `required` has the ids of those who must be there, and `after` those of the jobs that it comes
// directly after. A job's id stays there when that leaves the list, and then means nothing.
pub data Details {
  title: Title,
  note: Note = "",
  minutes: Length = 30,
  crew_size: CrewSize = 2,
  required: List<Text> = [],
  dates: Dates = Dates {},
  hours: Hours = Hours {},
  after: List<Text> = [],
}
  where required.size <= crew_size and are_different(required),
    "More people must be there than the job takes.",
    minutes <= hours.minutes(), "Those hours are shorter than the job."

pub fn Details.has_dates_or_hours(self) -> Bool { @dates != Dates {} or @hours != Hours {} }

// A time, and the ids of those who would work then.
pub data Booking { span: Span, crew: List<Text> }

// A crew is due until its time has ended.
pub fn Booking.is_due(self, now: Minute) -> Bool { now < @span.end }

// It's as long as the job, with just as many different people, and everyone who must be there.
pub spec fn Booking.is_as_needed(self, job: Details) -> Bool {
  @span.end == @span.start + job.minutes
    and @crew.size == job.crew_size
    and @crew.all_distinct(id => id)
    and every id in job.required { @crew.has(id) }
}

pub fn Booking.suits(self, job: Details) -> Bool {
  claim result == @is_as_needed(job)

  @span.minutes() == job.minutes
    and @crew.size == job.crew_size
    and are_different(@crew)
    and job.required.all(id => @crew.has(id))
}

pub fn Booking.clashes_with(self, other: Booking) -> Bool {
  // It never misses someone who would be in two places at once.
  claim every id in @crew {
    every minute in @span.start..@span.end {
      if other.crew.has(id) and other.span.start <= minute < other.span.end { result }
    }
  }

  @span.overlaps(other.span) and @crew.any(id => other.crew.has(id))
}

pub fn are_different(ids: [Text]) -> Bool {
  claim result == every i in 0..ids.size {
    every j in 0..i { ids[i] != ids[j] }
  }

  for i, id in ids {
    if ids[..i].has(id) { return false }
  }

  true
}
