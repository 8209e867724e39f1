expect read_speed("048.0") == 48_000
expect read_speed("-024.0") == -24_000
expect read_speed("0") == 0
expect read_speed("-0.0") == 0
expect read_speed("-0.5") == -500
expect read_speed("29.97") == 29_970
expect read_speed("1.005") == 1005
expect read_speed("-9999.999") == -9_999_999

test "a speed that's misspelled is refused" {
  word = each(
    "",
    "-",
    ".",
    "1.",
    ".5",
    "+1",
    "--1",
    "1.-5",
    "00048",
    "1.0000",
    "1.2.3",
    "1,5",
    "1e2",
    "é",
  )
  expect read_speed(word) fails Problem { .. }
}

test "part of a frame is a whole one, and a freeze uses one" {
  expect frames_used(:whole_24, 12_000, 24) == 12
  expect frames_used(:whole_24, -12_000, 25) == 13
  expect frames_used(:whole_24, 24_001, 24) == 25
  expect frames_used(:whole_24, 0, 1000) == 1
  expect frames_used(:whole_24, each(0, 48_000), 0) == 0
}

test "a speed in whole tenths is measured against labels a second" {
  expect frames_used(:drop_30, 30_000, 10_000) == 10_000
  expect frames_used(:ntsc_30, 29_900, 30_000) == 29_900
  expect frames_used(:ntsc_24, 24_000, 10_000) == 10_000
}

test "a speed that isn't in whole tenths is measured against the rate as it's named" {
  sign = each(1, -1)
  expect frames_used(each(Rate.ntsc_30, Rate.drop_30), sign * 29_970, 10_000) == 10_000
  expect frames_used(each(Rate.ntsc_60, Rate.drop_60), sign * 29_970, 10_000) == 5000
  expect frames_used(:ntsc_24, sign * 47_952, 10_000) == 20_000
  expect frames_used(:ntsc_24, sign * 24_050, 23_976) == 24_050
  expect frames_used(:whole_30, sign * 29_970, 10_000) == 9990
}
