fn refusal(rows_text: Str) -> Text {
  _ = parse("rate 25\n{rows_text}") catch mistake {
    return "{mistake.line else 0}: {mistake.message}"
  }

  "accepted"
}

test "an edit keeps its name and its line" {
  shot = Span { start: 25, end: 50 }
  expect parse("rate 25\n\n7b A001 00:00:01:00 00:00:02:00").edits
    == [Edit { name: "7b", line: 3, reel: "A001", shot, opening: transition.cut }]
}

test "a list with no edits, or with a short row, is refused" {
  expect refusal("") == "0: the list has no edits"
  expect refusal("A001 00:00:01:00 00:00:02:00").starts_with("2: expected EDIT REEL IN OUT")
}

test "the first edit can't have a blend" {
  expect refusal("1 A 00:00:01:00 00:00:02:00 dissolve 1")
    == "2: the first edit has no shot to blend from"
}

test "a shot's transitions may meet, but not overlap or outlast it" {
  first = "1 A 00:00:01:00 00:00:02:00"
  second = "2 B 00:00:01:00 00:00:02:00"
  third = "3 C 00:00:01:00 00:00:02:00"
  expect refusal("{first}\n{second} dissolve 25\n{third} dissolve 25") == "accepted"
  expect refusal("{first}\n{second} dissolve 25\n{third} dissolve 26")
    == "3: the shot has 25 frames, but its transitions take up 26"
  expect refusal("{first}\n{second} dissolve 26 end")
    == "2: the shot has 25 frames, but its transitions take up 26"
  expect refusal("{first}\n{second} dissolve 26 start")
    == "3: the shot has 25 frames, but its transitions take up 26"
}
