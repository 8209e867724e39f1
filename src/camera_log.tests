import ./spans { Span }
import ./text_file { Mistake }

fn refusal(text: Str) -> Text {
  _ = parse(text) catch mistake { return "{mistake.line else 0}: {mistake.message}" }
  "accepted"
}

test "a log is read with any line ending, comments, blank lines and a byte-order mark" {
  lines = [
    "\u{feff}rate 25  # day 1",
    "",
    "A#1\t00:00:01:00  00:00:02:00 #take 1",
    "rate 25",
    "  B 00:00:00:00 00:00:00:01",
  ]
  expect parse(lines.join(each("\n", "\r\n", "\r"))) == CameraLog {
    rate: :whole_25,
    recordings: [
      Recording { reel: "A#1", span: Span { start: 25, end: 50 } },
      Recording { reel: "B", span: Span { start: 0, end: 1 } },
    ],
  }
}

test "a file needs one rate, before its rows" {
  expect parse("# nothing\n") fails Mistake { line: none, message: "the file is empty" }
  expect refusal("A 00:00:01:00 00:00:02:00") == "1: expected the rate first, as in 'rate 29.97df'"
  expect refusal("rate 29.97 df") == "1: expected one rate, as in 'rate 29.97df'"
  expect refusal("rate 24\r\n\r\nrate 25") == "3: a file has one rate, and this one's is 24"
}

test "a bad row is refused, with its line" {
  expect refusal("rate 25\nA 00:00:01:00") == "2: expected REEL IN OUT"
  expect refusal("rate 25\nA 00:00:01:00 00:00:02:00 good") == "2: expected REEL IN OUT"
  expect refusal("rate 25\n\nA 00:00:01:00 x") == "3: 'x' isn't a timecode, such as 23:59:59:00"
}

table Ending | text: Str {
  lf         | "\n"
  cr_lf      | "\r\n"
  cr         | "\r"
}

table Opening | lines: Str {
  bare        | ""
  blank       | "\n"
  comment     | "# day 1\n"
}

// A good log, in any of the ways that an editor might save it.
data SavedLog {
  has_mark: Bool,
  opening: Opening,
  is_film: Bool,
  reels: List<u8>,
  has_last_comment: Bool,
  ending: Ending,
}

// The log's last line isn't ended.
fn SavedLog.text(self) -> Text {
  var text = "{if @has_mark { "\u{feff}" } else { "" }}{@opening.lines}"
  text += if @is_film { "rate 24" } else { "rate 25" }
  for reel in @reels { text += "\nR{reel} 00:00:01:00 00:00:02:00" }
  if @has_last_comment { text += " # last" }
  text.replace("\n", @ending.text)
}

type FewLogs = List<SavedLog> where it.size <= 4

test "logs that are joined say what they said apart" (first: SavedLog, others: FewLogs) {
  var joined = first.text() + first.ending.text, apart = parse(first.text())
  for other in others {
    expect parse(joined + SavedLog { ..other, is_film: not first.is_film }.text()) fails Mistake {
      message: "a file has one rate, and this one's is {apart.rate.title}",
      ..,
    }

    text = SavedLog { ..other, is_film: first.is_film }.text()
    joined += text + other.ending.text
    apart.recordings.extend(parse(text).recordings)
    expect parse(joined) == apart
  }
}

test "a mark shows that a log was joined to an unended line" (first: SavedLog, second: SavedLog) {
  last_line = first.opening.lines.count("\n") + 1 + first.reels.size
  expect refusal(first.text() + SavedLog { ..second, has_mark: true }.text())
    == "{last_line}: a joined file starts inside this line: put a line break before it"
}
