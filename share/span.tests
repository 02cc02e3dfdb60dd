type Small = Int where 0 <= it < 20
type Step { is_adding: Bool, start: Small, extra: Small }

test "adding and removing spans matches a list of minutes" (steps: List<Step>) {
  var spans = List<Span>(), is_free = List.filled(40, false)
  for step in steps {
    span = Span { start: step.start, end: step.start + step.extra % 8 + 1 }
    spans = if step.is_adding { plus(spans, span) } else { minus(spans, span) }
    for minute in span.start..span.end { is_free[minute] = step.is_adding }
  }

  for i in 1..spans.size { expect spans[i - 1].end < spans[i].start }
  for start in 0..30 {
    for end in start + 1..=30 {
      expect covers(spans, Span { start, end }) == is_free[start..end].all(it => it)
    }
  }
}

test "spans that only touch don't overlap" {
  morning = Span { start: 10, end: 20 }
  expect not morning.overlaps(each(Span { start: 20, end: 30 }, Span { start: 0, end: 10 }))
  expect morning.overlaps(each(Span { start: 19, end: 30 }, Span { start: 0, end: 11 }))
}

test "spans that touch, overlap or are out of order aren't apart" {
  first = Span { start: 200, end: 215 }
  expect not are_apart([first, Span { start: each(215, 214, 200), end: 230 }])
  expect not are_apart([first, Span { start: 0, end: 10 }])
  expect are_apart([first, Span { start: 216, end: 230 }])
  expect are_apart([])
}

test "a window cuts the spans at its edges, and drops those outside it" {
  spans = [Span { start: 0, end: 5 }, Span { start: 7, end: 12 }, Span { start: 14, end: 30 }]
  expect within(spans, Span { start: 5, end: 20 })
    == [Span { start: 7, end: 12 }, Span { start: 14, end: 20 }]
}
