fn refusal(rate: Rate, in_point: Str, out_point: Str) -> Text {
  _ = read_range(rate, in_point, out_point) catch problem { return problem.message }
  "accepted"
}

test "a frame that's shown reads back" (rate: Rate, frame: i32) {
  label = read_label(rate, show_frame(rate, frame))
  expect rate.frame_of(label) == Int(frame).floor_mod(rate.per_day())
}

test "rates are read by their titles" {
  rate = each(Rate.all)
  expect read_rate(rate.title) == rate
  expect read_rate("29.97DF") fails Problem { .. }
}

test "skipped labels add no frames to a range, with either separator" {
  expect read_range(:drop_30, "00:00:59;29", "00:01:00;02").size() == 1
  expect read_range(:drop_30, "00:00:59:29", "00:01:00:02").size() == 1
  expect read_range(:drop_30, "00:09:59;29", "00:10:00;02").size() == 3
  expect read_range(:ntsc_30, "00:00:59:29", "00:01:00:02").size() == 3
}

test "drop-frame may be written with three semicolons, and no other rate may" {
  expect read_range(:drop_30, "00;00;59;29", "00;01;00;02") == Span { start: 1799, end: 1800 }
  expect read_range(:drop_60, "00:00:59;59", "00;01;00;04").size() == 1
  expect refusal(:drop_30, "00;00;00;00", "00;01;00;01").contains("a label that drop-frame skips")
  expect refusal(:ntsc_30, "00;00;00;00", "00:00:01:00")
    == "00;00;00;00 is written as drop-frame, but the rate is 29.97"
}

test "a range may cross midnight, or end on it" {
  expect read_range(:whole_25, "23:59:59:00", "00:00:01:00").size() == 50
  expect read_range(:whole_25, "23:59:59:00", "00:00:00:00").size() == 25
  expect read_range(:whole_25, "18:00:00:00", "05:59:59:24").size() == 12 * 90_000 - 1
}

test "a range that's empty or looks swapped is refused" {
  expect refusal(:whole_25, "10:00:00:00", "10:00:00:00").starts_with("the range is empty")
  expect refusal(:whole_25, "10:00:00:01", "10:00:00:00").starts_with("10:00:00:00 is before")
  expect refusal(:whole_25, "18:00:00:00", "06:00:00:00").starts_with("06:00:00:00 is before")
}

test "a range through midnight is refused if it's swapped, like any other of 12 hours" {
  expect refusal(:whole_25, "00:03:00:00", "23:58:00:00").starts_with("the range lasts 12 hours")
  expect refusal(:whole_25, "06:00:00:00", "18:00:00:00").starts_with("the range lasts 12 hours")
  expect read_range(:whole_25, "06:00:00:00", "17:59:59:24").size() == 12 * 90_000 - 1
}

test "a label that no frame has is refused" {
  expect refusal(:drop_30, "00:00:00;00", "00:01:00;01")
    == "00:01:00;01 is a label that drop-frame skips: the next frame is 00:01:00;02"
  expect refusal(:drop_60, "00:01:00;03", "00:02:30;00")
    == "00:01:00;03 is a label that drop-frame skips: the next frame is 00:01:00;04"
  expect refusal(:whole_25, "00:00:00:00", "00:00:00:25")
    == "00:00:00:25 doesn't exist: frames go up to 24"
  expect refusal(:ntsc_30, "00:00:00;00", "00:00:01;00")
    == "00:00:00;00 is written as drop-frame, but the rate is 29.97"
}

test "a malformed timecode is refused" {
  text = each(
    "",
    "24:00:00:00",
    "00:60:00:00",
    "00:00:60:00",
    "1:00:00:00",
    "00:00:00:000",
    "00;00:00:00",
    "00;00;00:00",
    "00;00:00;00",
    "00:00;00;00",
    "00:00:00.00",
    "+1:00:00:00",
    "é:00:00:00",
  )
  expect refusal(:drop_30, text, "02:00:00;00") == "'{text}' isn't a timecode, such as 23:59:59:00"
}
