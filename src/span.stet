// Ranges of recipe ids. The collection, a piece, a request and a gap in an answer are each a Span.

// The ids from `start` up to but not including `end`.
pub data Span { start: Int, end: Int } where 0 <= start < end

pub fn Span.has(self, id: Int) -> Bool { @start <= id < @end }

pub fn Span.encloses(self, other: Span) -> Bool { @start <= other.start and other.end <= @end }

pub fn Span.overlaps(self, other: Span) -> Bool { @start < other.end and other.start < @end }

// The two are apart, or one is inside the other.
pub spec fn Span.nests_with(self, other: Span) -> Bool {
  not @overlaps(other) or @encloses(other) or other.encloses(self)
}

// People read and write a span by its first and last ids.
pub Span is Shown {
  fn text(self) -> Text { "{@start}-{@end - 1}" }
}

test "spans that only touch don't overlap" {
  span = Span { start: 1, end: 5 }
  expect "{span}" == "1-4"
  expect span.has(1) and span.has(4) and not span.has(5)
  expect span.encloses(span) and not span.encloses(Span { start: 2, end: 6 })
  expect span.overlaps(Span { start: 4, end: 9 }) and not span.overlaps(Span { start: 5, end: 9 })
}
