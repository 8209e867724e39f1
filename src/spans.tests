// Other modules' tests import this too.
pub fn span(start: Int, end: Int) -> Span { Span { start, end } }

test "spans that touch or overlap leave no gap, in any order" {
  coverage = Coverage.of([span(20, 30), span(0, 10), span(10, 25), span(2, 4)])
  expect coverage.gaps(span(0, 30)).is_empty()
}

test "a gap of one frame is found, and so are those at both ends" {
  coverage = Coverage.of([span(0, 10), span(11, 20)])
  expect coverage.gaps(span(-1, 21)) == [span(-1, 0), span(10, 11), span(20, 21)]
}

test "everything is a gap if nothing is covered" {
  expect Coverage.of([]).gaps(span(3, 7)) == [span(3, 7)]
}
