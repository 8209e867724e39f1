fn refusal(rows_text: Str) -> Text {
  _ = parse("rate 25\n{rows_text}") catch mistake {
    return "{mistake.line else 0}: {mistake.message}"
  }

  "accepted"
}

test "an edit keeps its name and its line" {
  expect parse("rate 25\n\n7b A001 00:00:01:00 00:00:02:00").edits
    == [Edit { name: "7b", line: 3, reel: "A001", shot: Span { start: 25, end: 50 } }]
}

test "a list with no edits, or with a short row, is refused" {
  expect refusal("") == "0: the list has no edits"
  expect refusal("A001 00:00:01:00 00:00:02:00").starts_with("2: expected EDIT REEL IN OUT")
}
