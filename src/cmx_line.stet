// Reads one line of a CMX 3600 list, without regard to the lines around it.
import ./notation { Problem }
import ./timecode { FrameOfDay, Rate }

pub table Track | title: Str | is_picture: Bool {
  video         | "V"        | true
  both          | "B"        | true
  video_and_1   | "A/V"      | true
  video_and_2   | "A2/V"     | true
  video_and_1_2 | "AA/V"     | true
  audio_1       | "A"        | false
  audio_2       | "A2"       | false
  audio_3       | "A3"       | false
  audio_4       | "A4"       | false
  audio_1_2     | "AA"       | false
  other_audio   | "NONE"     | false
}

pub data EventLine {
  line: Int,
  number: Text,
  reel: Text,
  track: Track,
  source_in: FrameOfDay,
  source_out: FrameOfDay,
  record_in: FrameOfDay,
  record_out: FrameOfDay,
}

// A note is any line that says nothing about an event.
pub type Line = note | event(EventLine)

// Black and sound need no footage.
pub fn EventLine.is_checked(self) -> Bool {
  @track.is_picture and @reel != "BL" and @reel != "BLACK"
}

pub fn EventLine.record_frames(self, rate: Rate) -> FrameOfDay {
  rate.frames_between(@record_in, @record_out)
}

fn is_ignored(content: [u8]) -> Bool {
  start = content.trim_start()
  start.is_empty()
    or ["TITLE:", "*", ">>>", "AUD", "EFFECTS NAME IS"].any(prefix => start.starts_with(prefix))
}

fn is_digits(word: [u8]) -> Bool { not word.is_empty() and word.all(byte => byte.is_digit()) }

fn check_frame_code_mode(words: [Str], rate: Rate) {
  is_drop_frame = match words {
    [_, "DROP", "FRAME"] => true
    [_, "NON-DROP", "FRAME"] => false
    else => fail Problem { message: "expected FCM: DROP FRAME or FCM: NON-DROP FRAME" }
  }

  if is_drop_frame != rate.is_drop_frame() {
    fail Problem { message: "the list is {words[1]} FRAME, but --rate is {rate.title}" }
  }
}

fn read_track(word: Str) -> Track {
  if Track.all.first_where(track => track.title == word) is some(found) { return found }
  titles = Track.all.map(track => track.title).join(", ")
  fail Problem { message: "'{word}' isn't one of the tracks {titles}" }
}

fn read_event(words: [Str], line: Int, rate: Rate) -> EventLine {
  [number, reel, track, "C", source_in, source_out, record_in, record_out] = words
    else fail Problem { message: "expected NUMBER REEL TRACK C and four timecodes" }

  event = EventLine {
    line,
    number,
    reel,
    track: read_track(track),
    source_in: notation.read_frame(rate, source_in),
    source_out: notation.read_frame(rate, source_out),
    record_in: notation.read_frame(rate, record_in),
    record_out: notation.read_frame(rate, record_out),
  }

  _ = notation.read_range(rate, record_in, record_out)
  event
}

pub fn parse(content: Str, line: Int, rate: Rate) -> Line {
  if is_ignored(content) { return :note }

  words = content.words().list()
  match words {
    ["FCM:", ..] => {
      check_frame_code_mode(words, rate)
      :note
    }
    [first, ..] if is_digits(first) => :event(read_event(words, line, rate))
    else => fail Problem { message: "expected an event line, FCM: or a comment that starts with *" }
  }
}
