// Reads a CMX 3600 list, and works out the source frames that its picture plays.
import ./cmx_line { EventLine, Line }
import ./rows { Mistake }
import ./spans
import ./timecode { Rate }
import ./timeline { Clip, Timeline }

// Whether the first line that isn't blank starts with TITLE:, after any byte-order mark.
pub fn is_cmx(text: Str) -> Bool {
  for word in text.words() {
    unmarked = word.trim_prefix("\u{feff}")
    if not unmarked.is_empty() { return unmarked.starts_with("TITLE:") }
  }

  false
}

fn read_lines(text: Str, rate: Rate) -> List<Line> {
  unified = rows.unify_breaks(text)
  var lines = List<Line>()
  for index, content in unified.lines() {
    line = index + 1
    rows.refuse_stray_break(content, line)
    lines.push(cmx_line.parse(content, line, rate) catch problem {
      fail Mistake { line, message: problem.message }
    })
  }

  lines
}

fn clip_of(event: EventLine, rate: Rate) -> Clip {
  frames = event.record_frames(rate)
  source_frames = rate.frames_between(event.source_in, event.source_out)
  if source_frames != frames {
    lengths = "{source_frames.with_noun("frame")}, but the record has {frames.with_commas()}"
    fail Mistake { line: event.line, message: "the source has {lengths}, and no M2 gives a speed" }
  }

  Clip {
    name: event.number,
    line: event.line,
    edit_line: event.line,
    reel: event.reel,
    head_handle: none,
    shot: spans.between(event.source_in, event.source_in + frames),
    tail_handle: none,
  }
}

fn timeline_of(events: [EventLine], rate: Rate) -> Timeline {
  var clips = List<Clip>()
  for event in events {
    if event.is_checked() { clips.push(clip_of(event, rate)) }
  }

  edit_count = events.count(event => event.track.is_picture)
  sound_event_count = events.count(event => not event.track.is_picture)
  if edit_count == 0 {
    fail Mistake { line: none, message: "the list has no picture events" }
  }

  Timeline(rate, clips, edit_count, sound_event_count)
}

pub fn parse(text: Str, rate: Rate) -> Timeline {
  lines = read_lines(text, rate)
  events = lines.filter_map(line => if line is :event(event) { event } else { none })
  timeline_of(events, rate)
}
