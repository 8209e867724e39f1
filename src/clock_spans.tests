import ./spans { span }

const rate = Rate.whole_24
const midnight = 24 * 60 * 60 * 24

test "spans that overlap or touch are joined, and the others are sorted" {
  expect join_on_clock(rate, [span(31, 40), span(10, 30), span(0, 10), span(12, 14)])
    == [span(0, 30), span(31, 40)]
  expect join_on_clock(rate, []).is_empty()
}

test "the same time on another day is the same frame" {
  expect join_on_clock(rate, [span(midnight + 4, midnight + 9), span(-9, -4), span(2, 5)])
    == [span(2, 9), span(midnight - 9, midnight - 4)]
}

test "a span through midnight stays whole, comes last, and takes in those that it reaches" {
  expect join_on_clock(rate, [span(-5, 5), span(1, 2), span(5, 7), span(8, 9), span(-8, -5)])
    == [span(8, 9), span(midnight - 8, midnight + 7)]
}

test "spans that meet at midnight are joined, but not if they miss by a frame" {
  expect join_on_clock(rate, [span(0, 5), span(-5, 0)]) == [span(midnight - 5, midnight + 5)]
  expect join_on_clock(rate, [span(1, 5), span(-5, 0)])
    == [span(1, 5), span(midnight - 5, midnight)]
  expect join_on_clock(rate, [span(0, 5), span(-5, -1)])
    == [span(0, 5), span(midnight - 5, midnight - 1)]
}

test "spans that go all the way round make one day, from midnight" {
  expect join_on_clock(rate, [span(10, 500), span(400, midnight + 20)]) == [span(0, midnight)]
  expect join_on_clock(rate, [span(10, each(1, 3) * midnight + 10)]) == [span(0, midnight)]
  expect join_on_clock(rate, [span(10, midnight + 9)]) == [span(10, midnight + 9)]
}
