import ./spans { Span, span }

// The first of these lines is line 2.
fn list_of(lines: [Str]) -> Timeline { parse("TITLE: TEST\n{lines.join("\n")}", :whole_25) }

fn refusal(lines: [Str]) -> Text {
  _ = list_of(lines) catch mistake { return "{mistake.line else 0}: {mistake.message}" }
  "accepted"
}

const source = "00:00:04:00 00:00:05:00"
const record = "01:00:00:00 01:00:01:00"
const a_cut = "001 A V C 00:00:04:00 00:00:05:00 01:00:00:00 01:00:01:00"

test "a list is CMX if its first line that isn't blank starts with TITLE:" {
  before = each("", "\u{feff}", " \t\r\n\n", "\r", "\u{feff}\n\u{feff}", "  ")
  expect is_cmx("{before}TITLE:") and is_cmx("{before}TITLE:X\nrate 25")
  other =
    each("", "rate 25\nTITLE: X", "# TITLE: X\nTITLE: X", "TITLE X", "title: x", "* X\nTITLE:")
  expect not is_cmx(before + other)
}

test "a picture line needs its source range, with any line ending" {
  text = ["\u{feff}TITLE: #1", "", "007\t#A  V C {source} {record}"].join(each("\n", "\r\n", "\r"))
  expect parse(text, :whole_25).clips == [
    timeline.Clip {
      name: "007",
      line: 3,
      edit_line: 3,
      reel: "#A",
      head_handle: none,
      shot: span(100, 125),
      tail_handle: none,
    },
  ]
}

test "the source and the record may each run through midnight" {
  list = list_of(["1 A V C 23:59:59:24 00:00:00:02 23:59:59:23 00:00:00:01"])
  expect list.clips[0].shot == span(2_159_999, 2_160_002)
}

test "picture is checked, black is only counted, and sound is counted apart" {
  picture = each("V", "B", "A/V", "A2/V", "AA/V")
  sound = each("A", "A2", "A3", "A4", "AA", "NONE")
  list = list_of([
    "1 A {picture} C {source} {record}",
    "1 A {sound} C 10:00:00:00 09:00:00:00 {record}",
    "2 BL {picture} C 00:00:00:00 00:00:00:00 {record}",
    "3 BLACK {picture} C 10:00:00:00 09:00:00:00 {record}",
    "4 BL {sound} C {source} {record}",
    "5 bl {picture} C {source} {record}",
  ])
  expect list.clips.map(clip => clip.line) == [2, 7]
  expect list.edit_count == 4 and list.sound_event_count == 2
}

test "a list needs a picture event, though black will do" {
  expect refusal([]) == "0: the list has no picture events"
  expect refusal(["1 A A C {source} {record}"]) == "0: the list has no picture events"
  expect list_of(["1 BL V C {source} {record}"]).clips.is_empty()
}

test "blank lines, titles and comments in a CMX list are ignored" {
  note = each("", " \t", "TITLE: 2", "*", "*X", " * X", ">>> X", "AUD 3", "EFFECTS NAME IS X")
  expect list_of([note, a_cut, note]).clips.map(clip => clip.line) == [3]
}

test "a CMX line that isn't a note, an event or an M2 is refused" {
  other = each(
    "# a comment",
    "#{a_cut}",
    "{a_cut} # a comment",
    "rate 25",
    "SPLIT: AUDIO DELAY= 00:00:00:05",
    ">> X",
    "EFFECTS NAME",
    "FCM:",
    "FCM: NON DROP FRAME",
    "FCM: NON-DROP FRAME {a_cut}",
    "* note\u{2028}{a_cut}",
    "\u{c}",
    "TITLE: X\u{feff}{a_cut}",
    "2",
    "2a A V C {source} {record}",
    "-2 A V C {source} {record}",
    "2 A V C {source}",
    "2 A A5 C {source} {record}",
    "2 A v C {source} {record}",
    "2 A V C 10 {source} {record}",
    "2 A V K B {source} {record}",
    "2 A V K 010 {source} {record}",
    "2 A V KO 010 {source} {record}",
  )
  expect refusal([a_cut, other, a_cut]).starts_with("3: ")
}

test "each FCM line has to agree with the rate" {
  rate = each(Rate.all)
  modes = ["FCM: NON-DROP FRAME", "FCM: DROP FRAME"]
  (right, wrong) = if rate.title.ends_with("df") {
    (modes[1], modes[0])
  } else {
    (modes[0], modes[1])
  }

  expect parse("TITLE:\n{right}\n{a_cut}\n{right}", rate) succeeds
  expect parse("TITLE:\n{right}\n{a_cut}\n{wrong}", rate) fails Mistake { line: 4, .. }
}

test "every line needs real timecodes and a record range, even black and sound" {
  start = each("1 A V C", "1 BL V C", "1 A A C")
  points = each(
    "00:00:04:25 00:00:05:00 {record}",
    "00:00:04:00 00:00:05;00 {record}",
    "00:00:04:00 00:00:04:00 01:00:00:00 01:00:00:00",
    "00:00:05:00 00:00:04:00 01:00:01:00 01:00:00:00",
    "00:00:00:00 12:00:00:00 00:00:00:00 12:00:00:00",
  )
  expect refusal([a_cut, "{start} {points}"]).starts_with("3: ")
  expect parse("TITLE:\n{start} 00;01;00;00 00;01;01;00 {record}", :drop_30) fails Mistake {
    line: 2,
    ..,
  }
}

test "a checked line's source and record have the same length" {
  expect refusal(["1 A V C 00:00:04:00 00:00:05:01 {record}"])
    == "2: the source has 26 frames, but the record has 25, and no M2 gives a speed"
  expect refusal(["1 A V C 00:00:04:00 00:00:04:24 {record}"]).starts_with("2: the source has 24")
  expect refusal(["1 A V C 00:00:05:00 00:00:04:00 {record}"]).starts_with("2: the source has")
}

// These may follow `a_cut`.
const next_points = "00:00:08:00 00:00:09:00 01:00:01:00 01:00:02:00"
const a_dissolve = "001 B V D 010 00:00:08:00 00:00:09:00 01:00:01:00 01:00:02:00"

test "a blend is one edit, whose first line plays on for its length" {
  number = each("001", "1", "00000000000000000000001")
  kind = each("D 025", "D 25", "W000 25", "W119 025")
  list = list_of([a_cut, "* a note", "FCM: NON-DROP FRAME", "{number} B V {kind} {next_points}"])
  expect list.edit_count == 1
  expect list.clips.map(
    clip => (clip.line, clip.edit_line, clip.head_handle, clip.shot, clip.tail_handle)
  ) == [(2, 2, none, span(100, 125), span(125, 150)), (5, 2, none, span(200, 225), none)]
}

test "only a blend's first line may have no frames" {
  empty = "001 A V C 00:00:04:00 00:00:04:00 01:00:01:00 01:00:01:00"
  first = list_of([empty, a_dissolve]).clips[0]
  expect first.shot is none and first.tail_handle == span(100, 110)
  expect refusal([empty]) == "2: the record is empty, and no dissolve or wipe follows"
  expect refusal([empty, empty, a_dissolve]).starts_with("2: the record is empty")
  expect refusal(["001 A V C {source} 01:00:01:00 01:00:01:00", a_dissolve])
    .starts_with("2: the source has 25 frames, but the record has 0")
  expect refusal([a_cut, "001 B V D 1 00:00:08:00 00:00:08:00 01:00:01:00 01:00:01:00"])
    == "3: '1' isn't a length from 1 up to the record's 0 frames"
}

test "a blend follows a C with its number and track, that ends where it starts" {
  before = each(
    "* no event",
    "002 A V C {source} {record}",
    "010 A V C {source} {record}",
    "001 A B C {source} {record}",
    "001 A A C {source} {record}",
    "001 A V C {source} 01:00:00:01 01:00:01:01",
    "001 A V C {source} 00:59:59:24 01:00:00:24",
  )
  expect refusal([before, a_dissolve]).starts_with("3: a dissolve or wipe has to follow a C")
  expect refusal([a_cut, "001 A A C {source} {record}", a_dissolve]).starts_with("4: a dissolve")
  expect refusal([a_cut, a_dissolve, "001 C V D 010 {source} 01:00:02:00 01:00:03:00"])
    .starts_with("4: a dissolve")
}

test "a blend that's misspelled, or too long for its line, is refused" {
  start = each("001 B V", "001 BL V", "001 B A")
  kind = each(
    "D",
    "D 0",
    "D 26",
    "D -1",
    "D +1",
    "D 1.5",
    "D 1 1",
    "D 99999999999999999999",
    "d 10",
    "W 10",
    "W01 10",
    "W0001 10",
    "W00A 10",
  )
  expect refusal(["{start} C {source} {record}", "{start} {kind} {next_points}"]).starts_with("3: ")
}

test "blends of black or sound count once, and a fade out needs a tail handle" {
  list = list_of([
    a_cut,
    "001 BL V D 010 {next_points}",
    "002 S A C {source} {record}",
    "002 S A W001 010 {next_points}",
  ])
  expect list.edit_count == 1 and list.sound_event_count == 1
  expect list.clips.map(clip => clip.tail_handle) == [span(125, 135)]
}

test "a blend may start at midnight on the record" {
  list = list_of([
    "1 A V C {source} 23:59:59:00 00:00:00:00",
    "1 B V D 5 {source} 00:00:00:00 00:00:01:00",
  ])
  expect list.edit_count == 1
}

const doubled = "M2 A 050.0 00:00:04:00"

fn shots(lines: [Str]) -> List<Span?> { list_of(lines).clips.map(clip => clip.shot) }

fn parts_at(speed: Str, first_line: Str) -> (Span?, Span?) {
  first = list_of([first_line, a_dissolve, "M2 A {speed} 00:00:04:00"]).clips[0]
  (first.shot, first.tail_handle)
}

test "the shot is what the record uses, and the tail handle is what playing on adds" {
  line = "001 A V C 00:00:04:00 {each("00:00:04:00", "00:00:05:00", "20:00:00:00")} {record}"
  expect parts_at("050.0", line) == (span(100, 150), span(150, 170))
  expect parts_at("12.5", line) == (span(100, 113), span(113, 118))
  expect parts_at("-50", line) == (span(51, 101), span(31, 51))
  expect parts_at(each("0", "-0", "0.001"), line) == (span(100, 101), none)
}

test "a first line with no frames starts its tail handle with SOURCE-IN" {
  empty = "001 A V C {source} 01:00:01:00 01:00:01:00"
  expect parts_at("50", empty) == (none, span(100, 120))
  expect parts_at("-25", empty) == (none, span(91, 101))
  expect parts_at("0", empty) == (none, span(100, 101))
}

test "a speed that's the rate's own name changes nothing, however long the shot" {
  rate = each(Rate.all)
  end = each("00:00:04:01", "00:01:04:00", "11:00:00:00")
  list = "TITLE:\n1 A V C 00:00:04:00 {end} 00:00:04:00 {end}\n"
    + "1 B V D 1001 00:00:00:00 00:10:00:00 {end} {end[..3]}1{end[4..]}\n"
  with_speed = "{list}M2 A {rate.title.trim_suffix("df")} 00:00:04:00"
  expect parse(with_speed, rate).clips == parse(list, rate).clips
}

test "M2 reaches each line of the latest run that has its reel and SOURCE-IN" {
  others = ["1 B V C {source} {record}", "1 A V C {next_points}"]
  expect shots([a_cut, others[0], "* a note", others[1], a_cut, doubled])
    == [span(100, 150), span(100, 125), span(200, 225), span(100, 150)]
  expect shots([a_cut, "2 A V C {source} {record}", a_cut, doubled])
    == [span(100, 125), span(100, 125), span(100, 150)]
  expect shots([a_cut, doubled, a_cut]) == [span(100, 150), span(100, 125)]
  expect shots([a_cut, doubled, a_dissolve, "M2 B -25 00:00:08:00"])
    == [span(100, 150), span(176, 201)]
}

test "M2 names a frame, however it's written" {
  list = parse("TITLE:\n{a_cut}\nM2 A 0 00;00;04;00", :drop_30)
  expect list.clips[0].shot == span(120, 121)
}

test "M2 is refused if it reaches no line, or one that has a speed" {
  expect refusal([doubled, a_cut]) == "2: no line of the latest number has this reel and SOURCE-IN"
  expect refusal([a_cut, each("M2 B 50 00:00:04:00", "M2 A 50 00:00:04:01")])
    .starts_with("3: no line")
  expect refusal([a_cut, "2 S A C {source} {record}", doubled]).starts_with("4: no line")
  expect refusal([a_cut, doubled, doubled]) == "4: line 2 has a speed already"
  expect refusal([a_cut, doubled, doubled, a_cut]) == "4: line 2 has a speed already"
  expect refusal([a_cut, "2 S A C {source} {record}", "M2 S 0 00:00:04:00", "M2 S 0 00:00:04:00"])
    == "5: line 3 has a speed already"
}

test "several M2 lines for one reel and SOURCE-IN go to their lines in order, one each" {
  frozen = "M2 A 0 00:00:04:00"
  lines = each([a_cut, a_cut, doubled, frozen], [a_cut, doubled, a_cut, frozen])
  expect shots(lines) == [span(100, 150), span(100, 101)]
  expect shots([a_cut, a_cut, doubled, frozen, a_cut])
    == [span(100, 150), span(100, 101), span(100, 125)]
  expect refusal([a_cut, a_cut, doubled, a_cut, frozen])
    == "6: this M2 matches 3 lines, which have only 2 between them: each line needs its own M2"
  expect refusal([a_cut, a_cut, doubled, frozen, doubled]) == "6: line 3 has a speed already"
  expect refusal([a_cut, doubled, frozen, a_cut, a_cut, doubled]).starts_with("4: ")
}

test "a broken blend is blamed, and not the M2 that it cuts off from its line" {
  expect refusal([a_cut, "002 B V D 010 {next_points}", doubled]).starts_with("3: a dissolve")
}

test "an M2 line that's misspelled is refused" {
  line = each(
    "M2",
    "M2 A 50",
    "{doubled} x",
    "M2 A +50 00:00:04:00",
    "M2 A 50 00:00:04:25",
    "M2A 50 00:00:04:00",
  )
  expect refusal([a_cut, line]).starts_with("3: ")
}

test "at a speed, the shot and its tail handle last under 12 hours together" {
  // At 100 times the normal speed, 12 hours take 10,800 record frames, or 7 minutes and 12 seconds.
  fast = "M2 A {each("", "-")}2500 00:00:04:00"
  first = "001 A V C {source} 00:52:49:10 01:00:01:00"
  expect refusal([first, "001 B V D 9 {next_points}", fast]) == "accepted"
  expect refusal([first, a_dissolve, fast]) == "2: at its speed, the source lasts 12 hours or more"
}

test "the 12-hour limit on shot and handle isn't for black, sound or a line with no speed" {
  hours = "00:00:00:00 11:00:00:00"
  expect refusal(["1 BL V C {hours} {hours}", "M2 BL 9999 00:00:00:00"]) == "accepted"
  expect refusal([a_cut, "2 S A C {hours} {hours}", "M2 S 9999 00:00:00:00"]) == "accepted"
  expect refusal(["1 A V C {hours} {hours}", "1 B V D 900000 {hours} 11:00:00:00 22:00:00:00"])
    == "accepted"
}
