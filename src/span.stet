// Ranges of recipe ids. The collection, a piece, a request and a gap in an answer are each a Span.

// The ids from `start` up to but not including `end`.
pub data Span { start: Int, end: Int } where 0 <= start < end

pub fn Span.has(self, id: Int) -> Bool { @start <= id < @end }

pub fn Span.encloses(self, other: Span) -> Bool { @start <= other.start and other.end <= @end }

pub fn Span.overlaps(self, other: Span) -> Bool { @start < other.end and other.start < @end }

// The two are apart, or one is inside the other.
pub spec fn Span.nests_with(self, other: Span) -> Bool {
  not @overlaps(other) or @encloses(other) or other.encloses(self)
}

pub spec fn names(spans: [Span], id: Int) -> Bool {
  any span in spans { span.has(id) }
}

// Returns the stretches of this span that are in none of the others, in order.
pub fn Span.without(self, others: [Span]) -> List<Span> {
  claim every id: Int { names(result, id) == (@has(id) and not names(others, id)) }

  // Each is as long as it can be, so no two even touch.
  claim every j in 0..result.size {
    every i in 0..j { result[i].end < result[j].start }
  }

  sorted = others.sorted_by(other => other.start)
  var rest = List<Span>(), next = @start
  for at, other in sorted {
    invariant next >= @start and every i in 0..at { sorted[i].end <= next }
    invariant every id: Int {
      names(rest, id) == (@has(id) and id < next and not names(others, id))
    }

    end = min(other.start, @end)
    if next < end { rest.push(Span { start: next, end }) }
    next = max(next, other.end)
  }

  if next < @end { rest.push(Span { start: next, end: @end }) }
  rest
}

// People read and write a span by its first and last ids.
pub Span is Shown {
  fn text(self) -> Text { "{@start}-{@end - 1}" }
}

test "spans that only touch don't overlap" {
  span = Span { start: 1, end: 5 }
  expect "{span}" == "1-4"
  expect span.has(1) and span.has(4) and not span.has(5)
  expect span.encloses(span) and not span.encloses(Span { start: 2, end: 6 })
  expect span.overlaps(Span { start: 4, end: 9 }) and not span.overlaps(Span { start: 5, end: 9 })
}
