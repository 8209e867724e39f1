import ./spans { span }

const rate = Rate.whole_24
const midnight = 24 * 60 * 60 * 24

fn reel_a(spans: [Span]) -> Footage {
  Footage.of(rate, spans.map(each_span => Recording { reel: "A", span: each_span }))
}

test "a recording through midnight covers both sides of it" {
  footage = reel_a([span(midnight - 10, midnight + 10)])
  expect footage.missing("A", span(midnight - 10, midnight + 10)).is_empty()
  expect footage.missing("A", span(0, 11)) == [span(10, 11)]
  expect footage.missing("A", span(-11, 5)) == [span(-11, -10)]
}

test "recordings that meet at midnight are continuous" {
  footage = reel_a([span(0, 10), span(midnight - 10, midnight)])
  expect footage.missing("A", span(midnight - 5, midnight + 5)).is_empty()
  expect footage.missing("A", span(-5, 5)).is_empty()
}

test "a gap through midnight is one span" {
  footage = reel_a([span(midnight - 10, midnight - 2), span(3, 10)])
  expect footage.missing("A", span(-5, 5)) == [span(-2, 3)]
}

test "one reel's footage doesn't count for another" {
  expect reel_a([span(0, 10)]).missing("B", span(2, 4)) == [span(2, 4)]
}
