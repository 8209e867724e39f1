// Reads a CMX 3600 list, and works out the source frames that its picture plays.
import ./cmx_line { EventLine, Line }
import ./rows { Mistake }
import ./spans
import ./timecode { FrameOfDay, Rate }
import ./timeline { Clip, Timeline }

// Whether the first line that isn't blank starts with TITLE:, after any byte-order mark.
pub fn is_cmx(text: Str) -> Bool {
  for word in text.words() {
    unmarked = word.trim_prefix("\u{feff}")
    if not unmarked.is_empty() { return unmarked.starts_with("TITLE:") }
  }

  false
}

fn read_lines(text: Str, rate: Rate) -> List<Line> {
  unified = rows.unify_breaks(text)
  var lines = List<Line>()
  for index, content in unified.lines() {
    line = index + 1
    rows.refuse_stray_break(content, line)
    lines.push(cmx_line.parse(content, line, rate) catch problem {
      fail Mistake { line, message: problem.message }
    })
  }

  lines
}

fn can_blend(first: EventLine, second: EventLine) -> Bool {
  not first.is_blend()
    and first.shares_number(second)
    and first.track == second.track
    and first.record_out == second.record_in
}

// How many frames the line at this position plays on for, under a blend into the next.
fn tail_frames(events: [EventLine], at: Size) -> FrameOfDay {
  if events.get(at + 1) is some(next) { next.blend_frames } else { 0 }
}

fn check_blends(events: [EventLine]) {
  for at, event in events {
    if event.is_blend() and not (at > 0 and can_blend(events[at - 1], event)) {
      message = "a dissolve or wipe has to follow a C with its number and track, whose "
        + "RECORD-OUT is its RECORD-IN"
      fail Mistake { line: event.line, message }
    }

    if event.record_in == event.record_out and tail_frames(events, at) == 0 {
      message = "the record is empty, and no dissolve or wipe follows"
      fail Mistake { line: event.line, message }
    }
  }
}

fn clip_of(events: [EventLine], at: Size, rate: Rate) -> Clip {
  require at < events.size

  event = events[at]
  frames = event.record_frames(rate)
  source_frames = rate.frames_between(event.source_in, event.source_out)
  if source_frames != frames {
    lengths = "{source_frames.with_noun("frame")}, but the record has {frames.with_commas()}"
    fail Mistake { line: event.line, message: "the source has {lengths}, and no M2 gives a speed" }
  }

  shot_end = event.source_in + frames
  Clip {
    name: event.number,
    line: event.line,
    edit_line: if event.is_blend() { events[at - 1].line } else { event.line },
    reel: event.reel,
    head_handle: none,
    shot: spans.between(event.source_in, shot_end),
    tail_handle: spans.between(shot_end, shot_end + tail_frames(events, at)),
  }
}

fn timeline_of(events: [EventLine], rate: Rate) -> Timeline {
  check_blends(events)
  var clips = List<Clip>()
  for at, event in events {
    if event.is_checked() { clips.push(clip_of(events, at, rate)) }
  }

  // Each event has exactly one C line.
  edit_count = events.count(event => not event.is_blend() and event.track.is_picture)
  sound_event_count = events.count(event => not event.is_blend() and not event.track.is_picture)
  if edit_count == 0 {
    fail Mistake { line: none, message: "the list has no picture events" }
  }

  Timeline(rate, clips, edit_count, sound_event_count)
}

pub fn parse(text: Str, rate: Rate) -> Timeline {
  lines = read_lines(text, rate)
  events = lines.filter_map(line => if line is :event(event) { event } else { none })
  timeline_of(events, rate)
}
