// Reads a CMX 3600 list. cmx_line reads each line, cmx_blends and cmx_speeds fit the lines
// together, and cmx_timeline gathers the source frames that cmx_clip finds for each.
import ./cmx_blends { check_blends }
import ./cmx_line { EventLine, Line, needs_footage_by_rule }
import ./cmx_speeds { are_speeds_of, find_speeds, follows_speed_rules }
import ./cmx_timeline { are_played_by, are_valid, has_clip, timeline_of }
import ./motion { Speed }
import ./text_file { Mistake, has_stray_break, lines_of }
import ./timecode { Rate }
import ./timeline { Timeline }

// Whether the first line that isn't blank starts with TITLE:, after any byte-order mark.
pub fn is_cmx(text: Str) -> Bool {
  for word in text.words() {
    unmarked = word.trim_prefix("\u{feff}")
    if not unmarked.is_empty() { return unmarked.starts_with("TITLE:") }
  }

  false
}

spec fn is_read_as(content: [u8], index: Int, rate: Rate, line: Line) -> Bool {
  not has_stray_break(content) and line.is_written_as(content, index + 1, rate)
}

// These are the text's lines, all of them and in order.
spec fn are_lines_of(lines: [Line], text: [u8], rate: Rate) -> Bool {
  lines.size == lines_of(text).size
    and every index, line in lines { is_read_as(lines_of(text)[index], index, rate, line) }
}

fn read_lines(text: Str, rate: Rate) -> List<Line> {
  claim if succeeds { are_lines_of(result, text, rate) }
  claim every written: List<Line> {
    if are_lines_of(written, text, rate) { succeeds and result == written }
  }

  // The line that's blamed really is wrong.
  claim if fails mistake {
    mistake.line is some(number)
      and lines_of(text).get(number - 1) is some(content)
      and every line: Line { not is_read_as(content, number - 1, rate, line) }
  }

  unified = text_file.unify_breaks(text)
  var lines = List<Line>()
  for index, content in unified.lines() {
    invariant lines.size == index
    invariant every written: List<Line> {
      if are_lines_of(written, text, rate) { lines == written[..index] }
    }

    line = index + 1
    text_file.refuse_stray_break(content, line)
    lines.push(cmx_line.parse(content, line, rate) catch problem {
      fail Mistake { line, message: problem.message }
    })
  }

  lines
}

spec fn events_among(lines: [Line]) -> List<EventLine> {
  lines.filter_map(line => if line is :event(event) { event } else { none })
}

spec fn follows_rules(lines: [Line], speeds: Map<Int, Speed>, rate: Rate) -> Bool {
  follows_speed_rules(lines)
    and are_speeds_of(speeds, lines)
    and are_valid(events_among(lines), speeds, rate)
}

// The text follows all of the rules, and this is what it plays.
pub spec fn describes(text: [u8], list: Timeline) -> Bool {
  any lines: List<Line>, speeds: Map<Int, Speed> {
    are_lines_of(lines, text, list.rate)
      and follows_rules(lines, speeds, list.rate)
      and are_played_by(events_among(lines), speeds, list)
  }
}

pub fn parse(text: Str, rate: Rate) -> Timeline {
  claim if succeeds { result.rate == rate and describes(text, result) }
  claim every list: Timeline {
    if list.rate == rate and describes(text, list) { succeeds }
  }

  // A line that starts with a digit is never skipped: it's black, it's sound, or it has a clip.
  claim if succeeds {
    every index, content in lines_of(text) {
      if content.trim_start().first() is some('0'..='9') {
        any event: EventLine {
          Line.event(event).is_written_as(content, index + 1, rate)
            and (not needs_footage_by_rule(event) or has_clip(result, event))
        }
      }
    }
  }

  lines = read_lines(text, rate)
  events = lines.filter_map(line => if line is :event(event) { event } else { none })
  prove every index, content in lines_of(text) {
    if content.trim_start().first() is some('0'..='9') {
      lines[index] is :event(event) and events.has(event)
    }
  }

  // A broken blend can leave an M2 with no line to reach, so blends are checked first.
  check_blends(events)
  timeline_of(events, find_speeds(lines), rate)
}
