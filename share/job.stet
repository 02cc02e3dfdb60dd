// What a job asks for. A form shows the message that follows each `where`.

pub const max_housemates = 20

pub type Title = Text
  where not it.is_blank() and it.char_count() <= 80, "Name the job, in up to 80 characters."

pub type Note = Text where it.char_count() <= 500, "Keep the note to 500 characters."
pub type Length = Int where 1 <= it <= 1440, "Enter from 1 to 1,440 minutes."
pub type CrewSize = Int where 2 <= it <= max_housemates, "A job takes from 2 to 20 people."

// `required` has the ids of those who must be there.
pub data Details {
  title: Title,
  note: Note = "",
  minutes: Length = 30,
  crew_size: CrewSize = 2,
  required: List<Text> = [],
}
