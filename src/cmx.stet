// Reads a CMX 3600 list, and works out the source frames that its picture plays.
import ./cmx_line { EventLine, Line }
import ./cmx_speeds { find_speeds }
import ./motion { Speed }
import ./rows { Mistake, has_stray_break, lines_of }
import ./spans { Span }
import ./timecode { FrameOfDay, Rate }
import ./timeline { Clip, Timeline }

// Whether the first line that isn't blank starts with TITLE:, after any byte-order mark.
pub fn is_cmx(text: Str) -> Bool {
  for word in text.words() {
    unmarked = word.trim_prefix("\u{feff}")
    if not unmarked.is_empty() { return unmarked.starts_with("TITLE:") }
  }

  false
}

spec fn is_read_as(content: [u8], index: Int, rate: Rate, line: Line) -> Bool {
  not has_stray_break(content) and line.is_written_as(content, index + 1, rate)
}

// These are the text's lines, all of them and in order.
spec fn are_lines_of(lines: [Line], text: [u8], rate: Rate) -> Bool {
  lines.size == lines_of(text).size
    and every index, line in lines { is_read_as(lines_of(text)[index], index, rate, line) }
}

fn read_lines(text: Str, rate: Rate) -> List<Line> {
  claim if succeeds { are_lines_of(result, text, rate) }

  // The line that's blamed really is wrong.
  claim if fails mistake {
    mistake.line is some(number)
      and lines_of(text).get(number - 1) is some(content)
      and every line: Line { not is_read_as(content, number - 1, rate, line) }
  }

  unified = rows.unify_breaks(text)
  var lines = List<Line>()
  for index, content in unified.lines() {
    invariant lines.size == index
    invariant every at, done in lines { is_read_as(lines_of(text)[at], at, rate, done) }

    line = index + 1
    rows.refuse_stray_break(content, line)
    lines.push(cmx_line.parse(content, line, rate) catch problem {
      fail Mistake { line, message: problem.message }
    })
  }

  lines
}

fn can_blend(first: EventLine, second: EventLine) -> Bool {
  not first.is_blend()
    and first.bare_number() == second.bare_number()
    and first.track == second.track
    and first.record_out == second.record_in
}

// How many frames the line at this position plays on for, under a blend into the next.
fn tail_frames(events: [EventLine], at: Size) -> FrameOfDay {
  if events.get(at + 1) is some(next) { next.blend_frames } else { 0 }
}

fn check_blends(events: [EventLine]) {
  for at, event in events {
    if event.is_blend() and not (at > 0 and can_blend(events[at - 1], event)) {
      message = "a dissolve or wipe has to follow a C with its number and track, whose "
        + "RECORD-OUT is its RECORD-IN"
      fail Mistake { line: event.line, message }
    }

    if event.record_in == event.record_out and tail_frames(events, at) == 0 {
      message = "the record is empty, and no dissolve or wipe follows"
      fail Mistake { line: event.line, message }
    }
  }
}

// How many source frames a line uses for its shot, and how many with its tail handle.
fn source_frames(event: EventLine, tail: FrameOfDay, given: Speed?, rate: Rate) -> (Size, Size) {
  frames = event.record_frames(rate)
  if given is some(speed) {
    with_tail = motion.frames_used(rate, speed, frames + tail)
    if 2 * with_tail >= rate.per_day() {
      fail Mistake { line: event.line, message: "at its speed, the source lasts 12 hours or more" }
    }

    return (motion.frames_used(rate, speed, frames), with_tail)
  }

  written = rate.frames_between(event.source_in, event.source_out)
  if written != frames {
    lengths = "{written.with_noun("frame")}, but the record has {frames.with_commas()}"
    fail Mistake { line: event.line, message: "the source has {lengths}, and no M2 gives a speed" }
  }

  (frames, frames + tail)
}

// The source frames from `from` up to `to`, counting from SOURCE-IN in the direction of play.
fn played(event: EventLine, is_reverse: Bool, from: Size, to: Size) -> Span? {
  if is_reverse {
    return spans.between(event.source_in + 1 - to, event.source_in + 1 - from)
  }

  spans.between(event.source_in + from, event.source_in + to)
}

fn clip_of(events: [EventLine], at: Size, given: Speed?, rate: Rate) -> Clip {
  require at < events.size

  event = events[at]
  (shot, with_tail) = source_frames(event, tail_frames(events, at), given, rate)
  is_reverse = given is some(speed) and speed < 0
  Clip {
    name: event.number,
    line: event.line,
    edit_line: if event.is_blend() { events[at - 1].line } else { event.line },
    reel: event.reel,
    head_handle: none,
    shot: played(event, is_reverse, 0, shot),
    tail_handle: played(event, is_reverse, shot, with_tail),
  }
}

fn timeline_of(events: [EventLine], speeds: Map<Int, Speed>, rate: Rate) -> Timeline {
  check_blends(events)
  var clips = List<Clip>()
  for at, event in events {
    if event.is_checked() {
      clips.push(clip_of(events, at, speeds.get(event.line), rate))
    }
  }

  // Each event has exactly one C line.
  edit_count = events.count(event => not event.is_blend() and event.track.is_picture)
  sound_event_count = events.count(event => not event.is_blend() and not event.track.is_picture)
  if edit_count == 0 {
    fail Mistake { line: none, message: "the list has no picture events" }
  }

  Timeline(rate, clips, edit_count, sound_event_count)
}

pub fn parse(text: Str, rate: Rate) -> Timeline {
  lines = read_lines(text, rate)
  events = lines.filter_map(line => if line is :event(event) { event } else { none })
  timeline_of(events, find_speeds(lines), rate)
}
