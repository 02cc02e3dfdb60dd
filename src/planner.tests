fn free(id: Str, start: Int, end: Int, helped: Int = 0) -> Helper {
  Helper { id, free: [Span { start, end }], minutes_helped: helped }
}

fn booking(start: Int, crew: List<Text>) -> Booking {
  Booking { span: Span { start, end: start + 30 }, crew }
}

const sofa = Details { title: "Move the sofa", minutes: 30, crew_size: 2 }
const any_time = [Span { start: 0, end: span.last_minute }]

test "an overlap that's a minute too short is passed over" {
  helpers = [free("ann", 0, 200), free("bo", 10, 39), free("cy", 100, 130)]
  expect suggest(sofa, helpers, any_time, 0) == booking(100, ["ann", "cy"])
  expect suggest(sofa, helpers, any_time, 101) is none
  expect suggest(sofa, [], any_time, 0) is none
}

test "a job waits for someone that it requires, however much they've helped" {
  helpers = [free("ann", 0, 200), free("bo", 0, 200), free("cy", 100, 200, helped: 999)]
  expect suggest(Details { ..sofa, required: ["cy"] }, helpers, any_time, 0)
    == booking(100, ["cy", "ann"])
  expect suggest(Details { ..sofa, required: ["gone"] }, helpers, any_time, 0) is none
}

test "those who have helped least are picked, but a job doesn't wait for them" {
  helpers = [
    free("ann", 0, 200, helped: 90),
    free("bo", 0, 200, helped: 60),
    free("cy", 0, 200, helped: 30),
    free("di", 1, 200),
  ]

  expect suggest(sofa, helpers, any_time, 0) == booking(0, ["cy", "bo"])
}

test "a job can start at the minute that another ends" {
  busy = Helper { ..free("bo", 0, 200), booked: [Span { start: 20, end: 47 }] }
  expect suggest(sofa, [free("ann", 0, 200), busy], any_time, 0) == booking(47, ["ann", "bo"])
}

test "a job waits for an allowed time that holds all of it" {
  allowed = [Span { start: 10, end: 39 }, Span { start: 73, end: 103 }]
  helpers = [free("ann", 0, 200), free("bo", 0, 200)]
  expect suggest(sofa, helpers, allowed, 0) == booking(73, ["ann", "bo"])
  expect suggest(sofa, helpers, allowed, 74) is none
}

// ## A slow, plain model

// Each bit says whether they're free, or booked, in one of 16 minutes.
type Drawn {
  free: u16,
  also_free: u16,
  booked: u16,
  also_booked: u16,
  helped: u8,
  is_required: Bool,
}

type Small = Int where 0 <= it <= 3

fn Drawn.free_bits(self) -> Int { Int(~(@free & @also_free)) }
fn Drawn.booked_bits(self) -> Int { Int(@booked & @also_booked) }
fn has_bit(bits: Int, place: Int) -> Bool { (bits >> place) % 2 == 1 }

fn spans_of(bits: Int) -> List<Span> {
  var spans = List<Span>()
  for start in 0..16 {
    if has_bit(bits, start) { spans = span.plus(spans, Span { start, end: start + 1 }) }
  }

  spans
}

// Tries every crew at every minute, and returns all that work.
fn every_booking(job: Details, people: [Drawn], allowed_bits: Int, from: Int) -> List<Booking> {
  var found = List<Booking>()
  for start in from..16 {
    needed = ((1 << job.minutes) - 1) << start
    if (allowed_bits & needed) != needed { continue }
    for choice in 0..(1 << people.size) {
      var crew = List<Text>()
      for i, person in people {
        is_free = (person.free_bits() & needed) == needed and (person.booked_bits() & needed) == 0
        if has_bit(choice, i) and is_free { crew.push("{i}") }
      }

      if crew.size == job.crew_size and job.required.all(id => crew.has(id)) {
        found.push(Booking { span: Span { start, end: start + job.minutes }, crew })
      }
    }
  }

  found
}

test "a suggestion is the earliest, and then the fairest, of every possible booking" (
  people: [Drawn; 5],
  extra_minutes: Small,
  extra_people: Small,
  from: Small,
  barred: (u16, u16)?,
) {
  var helpers = List<Helper>(), required = List<Text>()
  for i, person in people {
    (free_spans, booked) = (spans_of(person.free_bits()), spans_of(person.booked_bits()))
    helpers.push(Helper { id: "{i}", free: free_spans, booked, minutes_helped: person.helped })
    if person.is_required and required.size < 2 { required.push("{i}") }
  }

  job = Details {
    title: "A job",
    minutes: 1 + extra_minutes,
    crew_size: 2 + extra_people,
    required,
  }

  allowed_bits = barred.map(bits => Int(~(bits.0 & bits.1))) else 0xffff
  possible = every_booking(job, people, allowed_bits, from)
  found = suggest(job, helpers, spans_of(allowed_bits), from) else {
    expect possible.is_empty()
    return
  }

  expect possible.has(Booking { ..found, crew: found.crew.sorted() })
  expect possible.all(other => rank(found, helpers) <= rank(other, helpers))
}

fn rank(choice: Booking, helpers: [Helper]) -> (Int, Int) {
  (choice.span.start, helpers.filter(it => choice.crew.has(it.id)).sum(it => it.minutes_helped))
}
