// How rates, timecodes and ranges are written, in every format and in the report.
part proofs/notation

import ./spans { Span }
import ./timecode { FrameOfDay, Hours, Label, Rate, Sixtieths }

// What's wrong with a piece of input, in words for the person who wrote it.
pub data Problem { message: Text }

pub fn read_rate(text: Str) -> Rate {
  claim if succeeds { text == result.title }
  claim every rate: Rate {
    if text == rate.title { succeeds and result == rate }
  }

  if Rate.all.first_where(rate => rate.title == text) is some(found) { return found }
  titles = Rate.all.map(rate => rate.title).join(", ")
  fail Problem { message: "'{text}' isn't one of the rates {titles}" }
}

spec fn has_two_digits(text: [u8], at: Int, number: Int) -> Bool {
  text.get(at) is some(tens)
    and Int(tens) == Int('0') + number / 10
    and text.get(at + 1) is some(ones)
    and Int(ones) == Int('0') + number % 10
}

// The text is the label as HH:MM:SS:FF, or as HH:MM:SS;FF or HH;MM;SS;FF if those are allowed.
spec fn spells(text: [u8], label: Label, allows_semicolon: Bool) -> Bool {
  text.size == 11
    and has_two_digits(text, 0, label.hours)
    and (text[2] == ':' or (text[2] == ';' and text[8] == ';'))
    and has_two_digits(text, 3, label.minutes)
    and text[5] == text[2]
    and has_two_digits(text, 6, label.seconds)
    and (text[8] == ':' or (text[8] == ';' and allows_semicolon))
    and has_two_digits(text, 9, label.frames)
}

// The text is the timecode that a camera shows at this frame, on whichever day.
pub spec fn names_frame(text: [u8], rate: Rate, frame: Int) -> Bool {
  spells(text, rate.label_of(frame), rate.skipped > 0)
}

// The span starts on the first day, and lasts under 12 hours.
pub spec fn is_range(rate: Rate, span: Span) -> Bool {
  0 <= span.start < rate.per_day() and 2 * (span.end - span.start) < rate.per_day()
}

// The span is a range with these two timecodes at its ends.
pub spec fn names_range(in_point: [u8], out_point: [u8], rate: Rate, span: Span) -> Bool {
  is_range(rate, span)
    and names_frame(in_point, rate, span.start)
    and names_frame(out_point, rate, span.end)
}

// A frame as the report gives it.
pub spec fn shown(rate: Rate, frame: Int) -> [u8] {
  opaque

  claim names_frame(result, rate, frame)

  label = rate.label_of(frame)

  // Without this the search for this proof is long, and may fail.
  prove every number in 0..100 {
    zero_padded(number, 2).size == 2 and has_two_digits(zero_padded(number, 2), 0, number)
  } by {
    padding_gives_two_digits(number)
  }

  zero_padded(label.hours, 2)
    + ":"
    + zero_padded(label.minutes, 2)
    + ":"
    + zero_padded(label.seconds, 2)
    + (if rate.skipped > 0 { ";" } else { ":" })
    + zero_padded(label.frames, 2)
}

pub fn show_frame(rate: Rate, frame: Int) -> Text {
  claim result == shown(rate, frame)

  label = rate.label_of(frame)
  clock = "{label.hours.zero_pad(2)}:{label.minutes.zero_pad(2)}:{label.seconds.zero_pad(2)}"
  "{clock}{if rate.is_drop_frame() { ";" } else { ":" }}{label.frames.zero_pad(2)}"
}

// Parses HH:MM:SS:FF, HH:MM:SS;FF or HH;MM;SS;FF.
fn parse_label(text: [u8]) -> Label? {
  claim if result is some(label) { spells(text, label, true) }
  claim every label: Label {
    if spells(text, label, true) { result == label }
  }

  if text.size != 11 { return none }
  if (text[2], text[5], text[8]) is not (':', ':', ':' | ';') | (';', ';', ';') { return none }
  Label {
    hours: try Hours.of(try text[0..2].parse_digits(10)),
    minutes: try Sixtieths.of(try text[3..5].parse_digits(10)),
    seconds: try Sixtieths.of(try text[6..8].parse_digits(10)),
    frames: try Sixtieths.of(try text[9..11].parse_digits(10)),
  }
}

fn read_label(rate: Rate, text: Str) -> Label {
  claim if succeeds { rate.has(result) and spells(text, result, rate.skipped > 0) }
  claim every label: Label {
    if rate.has(label) and spells(text, label, rate.skipped > 0) { succeeds and result == label }
  }

  label = parse_label(text)
    else fail Problem { message: "'{text}' isn't a timecode, such as 23:59:59:00" }

  // Counted as non-drop, the labels that drop-frame skips would look like footage.
  if text.has(';') and not rate.is_drop_frame() {
    fail Problem { message: "{text} is written as drop-frame, but the rate is {rate.title}" }
  }

  if label.frames >= rate.per_second {
    fail Problem { message: "{text} doesn't exist: frames go up to {rate.per_second - 1}" }
  }

  if rate.skips(label) {
    next = show_frame(rate, rate.frame_of(Label { ..label, frames: rate.skipped }))
    fail Problem { message: "{text} is a label that drop-frame skips: the next frame is {next}" }
  }

  label
}

// The text is the timecode of this frame of the first day.
pub spec fn names_point(text: [u8], rate: Rate, frame: Int) -> Bool {
  0 <= frame < rate.per_day() and names_frame(text, rate, frame)
}

pub fn read_frame(rate: Rate, text: Str) -> FrameOfDay {
  claim if succeeds { names_point(text, rate, result) }
  claim every frame: Int {
    if names_point(text, rate, frame) { succeeds and result == frame }
  }

  rate.frame_of(read_label(rate, text))
}

// The frames from one label up to the other, through midnight if `end` is earlier. Returns none if
// there are no frames, or if they'd last 12 hours or more, since the labels were then probably
// swapped.
fn span_between(rate: Rate, start: Label, end: Label) -> Span? {
  require rate.has(start), rate.has(end)
  claim if result is some(span) {
    rate.label_of(span.start) == start
      and rate.label_of(span.end) == end
      and 0 <= span.start < rate.per_day()
      and 2 * span.size() < rate.per_day()
  }

  claim (result is not none)
    == (0
      < 2 * (rate.frame_of(end) - rate.frame_of(start)).floor_mod(rate.per_day())
      < rate.per_day())

  first = rate.frame_of(start)
  past = rate.frame_of(end)
  span = Span { start: first, end: if first < past { past } else { past + rate.per_day() } }
  if 2 * span.size() < rate.per_day() { span } else { none }
}

// Reads an in point, and an out point that names the frame after the last.
pub fn read_range(rate: Rate, in_point: Str, out_point: Str) -> Span {
  claim if succeeds { names_range(in_point, out_point, rate, result) }
  claim every span: Span {
    if names_range(in_point, out_point, rate, span) { succeeds and result == span }
  }

  start = read_label(rate, in_point)
  end = read_label(rate, out_point)
  if span_between(rate, start, end) is some(span) { return span }
  if start == end {
    fail Problem { message: "the range is empty: its out point is the frame after its last" }
  }

  if rate.frame_of(start) < rate.frame_of(end) {
    fail Problem {
      message: "the range lasts 12 hours or more: if {in_point} and {out_point} aren't swapped, "
        + "split it in two",
    }
  }

  fail Problem {
    message: "{out_point} is before {in_point}: if the range does run through midnight for 12 "
      + "hours or more, split it in two",
  }
}
