// Reads one line of a CMX 3600 list, without regard to the lines around it.
import ./motion { Speed, names_speed }
import ./notation { Problem, names_point }
import ./timecode { FrameOfDay, Rate }

pub table Track | title: Str | is_picture: Bool {
  video         | "V"        | true
  both          | "B"        | true
  video_and_1   | "A/V"      | true
  video_and_2   | "A2/V"     | true
  video_and_1_2 | "AA/V"     | true
  audio_1       | "A"        | false
  audio_2       | "A2"       | false
  audio_3       | "A3"       | false
  audio_4       | "A4"       | false
  audio_1_2     | "AA"       | false
  other_audio   | "NONE"     | false
}

pub data EventLine {
  line: Int,
  number: Text,
  reel: Text,
  track: Track,
  blend_frames: FrameOfDay,  // The length of the dissolve or wipe into this line, or 0 for a cut.
  source_in: FrameOfDay,
  source_out: FrameOfDay,
  record_in: FrameOfDay,
  record_out: FrameOfDay,
}

pub data SpeedLine { line: Int, reel: Text, speed: Speed, source_in: FrameOfDay }

// A note is any line that says nothing about an event.
pub type Line = note | event(EventLine) | speed(SpeedLine)

// The rule for `needs_footage`, which is kept apart so that one slip can't m2 both.
pub spec fn needs_footage_by_rule(event: EventLine) -> Bool {
  event.track.is_picture and event.reel != "BL" and event.reel != "BLACK"
}

// Black and sound need no footage.
pub fn EventLine.needs_footage(self) -> Bool {
  claim result == needs_footage_by_rule(self)

  @track.is_picture and @reel != "BL" and @reel != "BLACK"
}

pub fn EventLine.is_blend(self) -> Bool { @blend_frames > 0 }

// Leading zeros make no difference to a number.
pub fn EventLine.bare_number(self) -> Str { @number.trim_start_chars("0") }

// The rule for `record_frames`, which is kept apart so that one slip can't m2 both.
pub spec fn record_frames_by_rule(event: EventLine, rate: Rate) -> Int {
  (event.record_out - event.record_in).floor_mod(rate.per_day())
}

pub fn EventLine.record_frames(self, rate: Rate) -> FrameOfDay {
  claim result == record_frames_by_rule(self, rate)

  rate.frames_between(@record_in, @record_out)
}

// The rule for `is_ignored`, which is kept apart so that one slip can't m2 both.
spec fn is_ignored_by_rule(content: [u8]) -> Bool {
  start = content.trim_start()
  start.size == 0
    or start.starts_with("TITLE:")
    or start.starts_with("*")
    or start.starts_with(">>>")
    or start.starts_with("AUD")
    or start.starts_with("EFFECTS NAME IS")
}

fn is_ignored(content: [u8]) -> Bool {
  claim result == is_ignored_by_rule(content)

  start = content.trim_start()
  start.is_empty()
    or ["TITLE:", "*", ">>>", "AUD", "EFFECTS NAME IS"].any(prefix => start.starts_with(prefix))
}

// The rule for `is_digits`, which is kept apart so that one slip can't m2 both.
spec fn is_digits_by_rule(word: [u8]) -> Bool {
  word.size > 0 and every byte in word { '0' <= byte <= '9' }
}

fn is_digits(word: [u8]) -> Bool {
  claim result == is_digits_by_rule(word)

  not word.is_empty() and word.all(byte => byte.is_digit())
}

spec fn states_mode(words: [List<u8>], rate: Rate) -> Bool {
  words.size == 3
    and words[0] == "FCM:"
    and (if rate.skipped > 0 { words[1] == "DROP" } else { words[1] == "NON-DROP" })
    and words[2] == "FRAME"
}

spec fn names_kind(words: [List<u8>], blend_frames: Int) -> Bool {
  if blend_frames == 0 { return words.size == 1 and words[0] == "C" }
  words.size == 2
    and (words[0] == "D"
      or (words[0].size == 4 and words[0][0] == 'W' and is_digits_by_rule(words[0][1..])))
    and words[1].parse_digits(10) == blend_frames
}

// The record lasts under 12 hours, and is no shorter than the blend.
pub spec fn EventLine.has_valid_record(self, rate: Rate) -> Bool {
  length = (@record_out - @record_in).floor_mod(rate.per_day())
  @blend_frames <= length and 2 * length < rate.per_day()
}

spec fn names_event(words: [List<u8>], rate: Rate, event: EventLine) -> Bool {
  words.size >= 8
    and words[0] == event.number
    and words[1] == event.reel
    and words[2] == event.track.title
    and names_kind(words[3..words.size - 4], event.blend_frames)
    and names_point(words[words.size - 4], rate, event.source_in)
    and names_point(words[words.size - 3], rate, event.source_out)
    and names_point(words[words.size - 2], rate, event.record_in)
    and names_point(words[words.size - 1], rate, event.record_out)
    and event.has_valid_record(rate)
}

spec fn names_speed_line(words: [List<u8>], rate: Rate, m2: SpeedLine) -> Bool {
  words.size == 4
    and words[1] == m2.reel
    and names_speed(words[2], m2.speed)
    and names_point(words[3], rate, m2.source_in)
}

// This is what the content says, as the line with this number.
pub spec fn Line.is_written_as(self, content: [u8], line: Int, rate: Rate) -> Bool {
  claim if result and content.trim_start().first() is some('0'..='9') { self is :event(_) }

  if is_ignored_by_rule(content) { return self is :note }
  words = content.word_list()
  match self {
    :note => states_mode(words, rate)
    :event(event) =>
      names_event(words, rate, event) and is_digits_by_rule(words[0]) and event.line == line
    :speed(m2) => names_speed_line(words, rate, m2) and words[0] == "M2" and m2.line == line
  }
}

fn check_frame_code_mode(words: [Str], rate: Rate) {
  is_drop_frame = match words {
    [_, "DROP", "FRAME"] => true
    [_, "NON-DROP", "FRAME"] => false
    else => fail Problem { message: "expected FCM: DROP FRAME or FCM: NON-DROP FRAME" }
  }

  if is_drop_frame != rate.is_drop_frame() {
    fail Problem { message: "the list is {words[1]} FRAME, but --rate is {rate.title}" }
  }
}

fn read_track(word: Str) -> Track {
  claim if succeeds { word == result.title }
  claim every track: Track {
    if word == track.title { succeeds and result == track }
  }

  if Track.all.first_where(track => track.title == word) is some(found) { return found }
  titles = Track.all.map(track => track.title).join(", ")
  fail Problem { message: "'{word}' isn't one of the tracks {titles}" }
}

fn is_wipe(word: [u8]) -> Bool { word.size == 4 and word[0] == 'W' and is_digits(word[1..]) }

// Reads the words of a KIND, and returns the length of its blend, or 0 for a cut.
fn read_kind(words: [Str], record_frames: FrameOfDay) -> FrameOfDay {
  claim if succeeds { names_kind(words, result) and result <= record_frames }
  claim every frames in 0..=record_frames {
    if names_kind(words, frames) { succeeds and result == frames }
  }

  match words {
    ["C"] => 0
    [kind, length] if kind == "D" or is_wipe(kind) => {
      if length.parse_digits(10) is some(frames) and 1 <= frames <= record_frames { return frames }
      has = record_frames.with_noun("frame")
      fail Problem { message: "'{length}' isn't a length from 1 up to the record's {has}" }
    }
    else => fail Problem { message: "'{words.join(" ")}' isn't C, D LENGTH or W001 LENGTH" }
  }
}

fn read_event(words: [Str], line: Int, rate: Rate) -> EventLine {
  claim if succeeds { names_event(words, rate, result) and result.line == line }
  claim every event: EventLine {
    if names_event(words, rate, event) { succeeds and result == EventLine { ..event, line } }
  }

  if words.size < 8 {
    fail Problem { message: "expected NUMBER REEL TRACK KIND and four timecodes" }
  }

  points = words.last_items(4)
  source_in = notation.read_frame(rate, points[0])
  source_out = notation.read_frame(rate, points[1])
  record_in = notation.read_frame(rate, points[2])
  record_out = notation.read_frame(rate, points[3])

  // Whether the record may be empty depends on the next event line.
  if record_in != record_out { _ = notation.read_range(rate, points[2], points[3]) }
  EventLine {
    line,
    number: words[0],
    reel: words[1],
    track: read_track(words[2]),
    blend_frames: read_kind(words[3..words.size - 4], rate.frames_between(record_in, record_out)),
    source_in,
    source_out,
    record_in,
    record_out,
  }
}

fn read_speed_line(words: [Str], line: Int, rate: Rate) -> SpeedLine {
  claim if succeeds {
    names_speed_line(words, rate, result) and result.line == line
  }

  claim every m2: SpeedLine {
    if names_speed_line(words, rate, m2) { succeeds and result == SpeedLine { ..m2, line } }
  }

  [_, reel, speed, source_in] = words
    else fail Problem { message: "expected M2 REEL SPEED SOURCE-IN" }

  SpeedLine {
    line,
    reel,
    speed: motion.read_speed(speed),
    source_in: notation.read_frame(rate, source_in),
  }
}

pub fn parse(content: Str, line: Int, rate: Rate) -> Line {
  claim if succeeds { result.is_written_as(content, line, rate) }
  claim every written: Line {
    if written.is_written_as(content, line, rate) { succeeds and result == written }
  }

  // Whatever else is on it, a line that starts with a digit is an event line or is refused.
  claim if succeeds and content.trim_start().first() is some('0'..='9') { result is :event(_) }

  if is_ignored(content) { return :note }

  words = content.words().list()
  match words {
    ["FCM:", ..] => {
      check_frame_code_mode(words, rate)
      :note
    }
    ["M2", ..] => :speed(read_speed_line(words, line, rate))
    [first, ..] if is_digits(first) => :event(read_event(words, line, rate))
    else => fail Problem { message: "expected an event line, M2, FCM: or a comment with *" }
  }
}
