// Reads a CMX 3600 list, and works out the source frames that its picture plays.
import ./cmx_blends { check_blends, follows_blend_rules, tail_frames_by_rule }
import ./cmx_clip { clip_of, has_valid_source, is_clip_of }
import ./cmx_line { EventLine, Line, needs_footage_by_rule }
import ./cmx_speeds { are_speeds_of, find_speeds, follows_speed_rules }
import ./motion { Speed }
import ./text_file { Mistake, has_stray_break, lines_of }
import ./timecode { Rate }
import ./timeline { Clip, Timeline }

// Whether the first line that isn't blank starts with TITLE:, after any byte-order mark.
pub fn is_cmx(text: Str) -> Bool {
  for word in text.words() {
    unmarked = word.trim_prefix("\u{feff}")
    if not unmarked.is_empty() { return unmarked.starts_with("TITLE:") }
  }

  false
}

spec fn is_read_as(content: [u8], index: Int, rate: Rate, line: Line) -> Bool {
  not has_stray_break(content) and line.is_written_as(content, index + 1, rate)
}

// These are the text's lines, all of them and in order.
spec fn are_lines_of(lines: [Line], text: [u8], rate: Rate) -> Bool {
  lines.size == lines_of(text).size
    and every index, line in lines { is_read_as(lines_of(text)[index], index, rate, line) }
}

fn read_lines(text: Str, rate: Rate) -> List<Line> {
  claim if succeeds { are_lines_of(result, text, rate) }
  claim every written: List<Line> {
    if are_lines_of(written, text, rate) { succeeds and result == written }
  }

  // The line that's blamed really is wrong.
  claim if fails mistake {
    mistake.line is some(number)
      and lines_of(text).get(number - 1) is some(content)
      and every line: Line { not is_read_as(content, number - 1, rate, line) }
  }

  unified = text_file.unify_breaks(text)
  var lines = List<Line>()
  for index, content in unified.lines() {
    invariant lines.size == index
    invariant every written: List<Line> {
      if are_lines_of(written, text, rate) { lines == written[..index] }
    }

    line = index + 1
    text_file.refuse_stray_break(content, line)
    lines.push(cmx_line.parse(content, line, rate) catch problem {
      fail Mistake { line, message: problem.message }
    })
  }

  lines
}

// Where the lines that need footage are among the first `end`.
spec fn checked_positions(events: [EventLine], end: Int) -> List<Int> {
  claim every at in result {
    0 <= at < end and at < events.size and needs_footage_by_rule(events[at])
  }

  claim every at, event in events {
    if at < end and needs_footage_by_rule(event) { result.has(at) }
  }

  if end <= 0 { return [] }
  earlier = checked_positions(events, end - 1)
  if events.get(end - 1) is some(last) and needs_footage_by_rule(last) {
    earlier + [end - 1]
  } else {
    earlier
  }
}

spec fn are_valid(events: [EventLine], speeds: Map<Int, Speed>, rate: Rate) -> Bool {
  (any event in events { event.track.is_picture })
    and (every at in 0..events.size { follows_blend_rules(events, at) })
    and every at, event in events {
      if needs_footage_by_rule(event) {
        has_valid_source(event, tail_frames_by_rule(events, at), speeds.get(event.line), rate)
      }
    }
}

// Each line that needs footage has a clip, in order, and each event is counted by its C line.
spec fn are_played_by(events: [EventLine], speeds: Map<Int, Speed>, list: Timeline) -> Bool {
  positions = checked_positions(events, events.size)
  list.edit_count == events.count(event => event.blend_frames == 0 and event.track.is_picture)
    and list.sound_event_count
      == events.count(event => event.blend_frames == 0 and not event.track.is_picture)
    and list.clips.size == positions.size
    and every index, at in positions {
      is_clip_of(events, at, speeds.get(events[at].line), list.rate, list.clips[index])
    }
}

spec fn has_clip(list: Timeline, event: EventLine) -> Bool {
  any clip in list.clips { clip.line == event.line and clip.reel == event.reel }
}

fn timeline_of(events: [EventLine], speeds: Map<Int, Speed>, rate: Rate) -> Timeline {
  proved require every event in events { event.has_valid_record(rate) }
  proved require every at in 0..events.size { follows_blend_rules(events, at) }
  claim succeeds == are_valid(events, speeds, rate)
  claim if succeeds {
    result.rate == rate and are_played_by(events, speeds, result)
  }

  claim if succeeds {
    every event in events {
      if needs_footage_by_rule(event) { has_clip(result, event) }
    }
  }

  var clips = List<Clip>()
  for at, event in events {
    invariant clips.size == checked_positions(events, at).size
    invariant every clip in clips { clip.fits(rate) }
    invariant every index, done in checked_positions(events, at) {
      is_clip_of(events, done, speeds.get(events[done].line), rate, clips[index])
    }

    invariant every done, earlier in events[..at] {
      if needs_footage_by_rule(earlier) {
        has_valid_source(earlier, tail_frames_by_rule(events, done), speeds.get(earlier.line), rate)
      }
    }

    if event.needs_footage() {
      clips.push(clip_of(events, at, speeds.get(event.line), rate))
    }
  }

  // Each event has exactly one C line.
  edit_count = events.count(event => not event.is_blend() and event.track.is_picture)
  sound_event_count = events.count(event => not event.is_blend() and not event.track.is_picture)
  if edit_count == 0 {
    fail Mistake { line: none, message: "the list has no picture events" }
  }

  Timeline(rate, clips, edit_count, sound_event_count)
}

spec fn events_among(lines: [Line]) -> List<EventLine> {
  lines.filter_map(line => if line is :event(event) { event } else { none })
}

spec fn follows_rules(lines: [Line], speeds: Map<Int, Speed>, rate: Rate) -> Bool {
  follows_speed_rules(lines)
    and are_speeds_of(speeds, lines)
    and are_valid(events_among(lines), speeds, rate)
}

// The text follows all of the rules, and this is what it plays.
pub spec fn describes(text: [u8], list: Timeline) -> Bool {
  any lines: List<Line>, speeds: Map<Int, Speed> {
    are_lines_of(lines, text, list.rate)
      and follows_rules(lines, speeds, list.rate)
      and are_played_by(events_among(lines), speeds, list)
  }
}

pub fn parse(text: Str, rate: Rate) -> Timeline {
  claim if succeeds { result.rate == rate and describes(text, result) }
  claim every list: Timeline {
    if list.rate == rate and describes(text, list) { succeeds }
  }

  // A line that starts with a digit is never skipped: it's black, it's sound, or it has a clip.
  claim if succeeds {
    every index, content in lines_of(text) {
      if content.trim_start().first() is some('0'..='9') {
        any event: EventLine {
          Line.event(event).is_written_as(content, index + 1, rate)
            and (not needs_footage_by_rule(event) or has_clip(result, event))
        }
      }
    }
  }

  lines = read_lines(text, rate)
  events = lines.filter_map(line => if line is :event(event) { event } else { none })
  prove every index, content in lines_of(text) {
    if content.trim_start().first() is some('0'..='9') {
      lines[index] is :event(event) and events.has(event)
    }
  }

  // A broken blend can leave an M2 with no line to reach, so blends are checked first.
  check_blends(events)
  timeline_of(events, find_speeds(lines), rate)
}
