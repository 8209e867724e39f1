// Reads one line of a CMX 3600 list, without regard to the lines around it.
import ./motion { Speed }
import ./notation { Problem }
import ./timecode { FrameOfDay, Rate }

pub table Track | title: Str | is_picture: Bool {
  video         | "V"        | true
  both          | "B"        | true
  video_and_1   | "A/V"      | true
  video_and_2   | "A2/V"     | true
  video_and_1_2 | "AA/V"     | true
  audio_1       | "A"        | false
  audio_2       | "A2"       | false
  audio_3       | "A3"       | false
  audio_4       | "A4"       | false
  audio_1_2     | "AA"       | false
  other_audio   | "NONE"     | false
}

pub data EventLine {
  line: Int,
  number: Text,
  reel: Text,
  track: Track,
  blend_frames: FrameOfDay,  // The length of the dissolve or wipe into this line, or 0 for a cut.
  source_in: FrameOfDay,
  source_out: FrameOfDay,
  record_in: FrameOfDay,
  record_out: FrameOfDay,
}

pub data SpeedLine { reel: Text, speed: Speed, source_in: FrameOfDay }

// A note is any line that says nothing about an event.
pub type Line = note | event(EventLine) | speed(SpeedLine)

// Black and sound need no footage.
pub fn EventLine.is_checked(self) -> Bool {
  @track.is_picture and @reel != "BL" and @reel != "BLACK"
}

pub fn EventLine.is_blend(self) -> Bool { @blend_frames > 0 }

// Leading zeros make no difference to a number.
pub fn EventLine.bare_number(self) -> Str { @number.trim_start_chars("0") }

pub fn EventLine.record_frames(self, rate: Rate) -> FrameOfDay {
  rate.frames_between(@record_in, @record_out)
}

fn is_ignored(content: [u8]) -> Bool {
  start = content.trim_start()
  start.is_empty()
    or ["TITLE:", "*", ">>>", "AUD", "EFFECTS NAME IS"].any(prefix => start.starts_with(prefix))
}

fn is_digits(word: [u8]) -> Bool { not word.is_empty() and word.all(byte => byte.is_digit()) }

fn check_frame_code_mode(words: [Str], rate: Rate) {
  is_drop_frame = match words {
    [_, "DROP", "FRAME"] => true
    [_, "NON-DROP", "FRAME"] => false
    else => fail Problem { message: "expected FCM: DROP FRAME or FCM: NON-DROP FRAME" }
  }

  if is_drop_frame != rate.is_drop_frame() {
    fail Problem { message: "the list is {words[1]} FRAME, but --rate is {rate.title}" }
  }
}

fn read_track(word: Str) -> Track {
  if Track.all.first_where(track => track.title == word) is some(found) { return found }
  titles = Track.all.map(track => track.title).join(", ")
  fail Problem { message: "'{word}' isn't one of the tracks {titles}" }
}

fn is_wipe(word: [u8]) -> Bool { word.size == 4 and word[0] == 'W' and is_digits(word[1..]) }

// Reads the words of a KIND, and returns the length of its blend, or 0 for a cut.
fn read_kind(words: [Str], record_frames: FrameOfDay) -> FrameOfDay {
  match words {
    ["C"] => 0
    [kind, length] if kind == "D" or is_wipe(kind) => {
      if length.parse_digits(10) is some(frames) and 1 <= frames <= record_frames { return frames }
      has = record_frames.with_noun("frame")
      fail Problem { message: "'{length}' isn't a length from 1 up to the record's {has}" }
    }
    else => fail Problem { message: "'{words.join(" ")}' isn't C, D LENGTH or W001 LENGTH" }
  }
}

fn read_event(words: [Str], line: Int, rate: Rate) -> EventLine {
  if words.size < 8 {
    fail Problem { message: "expected NUMBER REEL TRACK KIND and four timecodes" }
  }

  points = words.last_items(4)
  source_in = notation.read_frame(rate, points[0])
  source_out = notation.read_frame(rate, points[1])
  record_in = notation.read_frame(rate, points[2])
  record_out = notation.read_frame(rate, points[3])

  // Whether the record may be empty depends on the next event line.
  if record_in != record_out { _ = notation.read_range(rate, points[2], points[3]) }
  EventLine {
    line,
    number: words[0],
    reel: words[1],
    track: read_track(words[2]),
    blend_frames: read_kind(words[3..words.size - 4], rate.frames_between(record_in, record_out)),
    source_in,
    source_out,
    record_in,
    record_out,
  }
}

fn read_speed_line(words: [Str], rate: Rate) -> SpeedLine {
  [_, reel, speed, source_in] = words
    else fail Problem { message: "expected M2 REEL SPEED SOURCE-IN" }

  SpeedLine {
    reel,
    speed: motion.read_speed(speed),
    source_in: notation.read_frame(rate, source_in),
  }
}

pub fn parse(content: Str, line: Int, rate: Rate) -> Line {
  if is_ignored(content) { return :note }

  words = content.words().list()
  match words {
    ["FCM:", ..] => {
      check_frame_code_mode(words, rate)
      :note
    }
    ["M2", ..] => :speed(read_speed_line(words, rate))
    [first, ..] if is_digits(first) => :event(read_event(words, line, rate))
    else => fail Problem { message: "expected an event line, M2, FCM: or a comment with *" }
  }
}
