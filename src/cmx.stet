// Reads a CMX 3600 list, and works out the source frames that its picture plays.
import ./cmx_line { EventLine, Line, needs_footage_by_rule, record_frames_by_rule }
import ./cmx_speeds { are_speeds_of, find_speeds, follows_speed_rules }
import ./edit_list { Edit }
import ./motion { Speed, reaches }
import ./spans { Span, holds }
import ./text_file { Mistake, has_stray_break, lines_of }
import ./timecode { FrameOfDay, Rate, longest_day }
import ./timeline { Clip, Timeline }

// Whether the first line that isn't blank starts with TITLE:, after any byte-order mark.
pub fn is_cmx(text: Str) -> Bool {
  for word in text.words() {
    unmarked = word.trim_prefix("\u{feff}")
    if not unmarked.is_empty() { return unmarked.starts_with("TITLE:") }
  }

  false
}

spec fn is_read_as(content: [u8], index: Int, rate: Rate, line: Line) -> Bool {
  not has_stray_break(content) and line.is_written_as(content, index + 1, rate)
}

// These are the text's lines, all of them and in order.
spec fn are_lines_of(lines: [Line], text: [u8], rate: Rate) -> Bool {
  lines.size == lines_of(text).size
    and every index, line in lines { is_read_as(lines_of(text)[index], index, rate, line) }
}

fn read_lines(text: Str, rate: Rate) -> List<Line> {
  claim if succeeds { are_lines_of(result, text, rate) }
  claim every written: List<Line> {
    if are_lines_of(written, text, rate) { succeeds and result == written }
  }

  // The line that's blamed really is wrong.
  claim if fails mistake {
    mistake.line is some(number)
      and lines_of(text).get(number - 1) is some(content)
      and every line: Line { not is_read_as(content, number - 1, rate, line) }
  }

  unified = text_file.unify_breaks(text)
  var lines = List<Line>()
  for index, content in unified.lines() {
    invariant lines.size == index
    invariant every written: List<Line> {
      if are_lines_of(written, text, rate) { lines == written[..index] }
    }

    line = index + 1
    text_file.refuse_stray_break(content, line)
    lines.push(cmx_line.parse(content, line, rate) catch problem {
      fail Mistake { line, message: problem.message }
    })
  }

  lines
}

// The rule for `tail_frames`, which is kept apart so that one slip can't change both.
spec fn tail_frames_by_rule(events: [EventLine], at: Int) -> Int {
  if 0 <= at + 1 < events.size { events[at + 1].blend_frames } else { 0 }
}

// How many frames the line at this position plays on for, under a blend into the next.
fn tail_frames(events: [EventLine], at: Size) -> FrameOfDay {
  claim result == tail_frames_by_rule(events, at)

  if events.get(at + 1) is some(next) { next.blend_frames } else { 0 }
}

// A blend follows a C with its number and track that ends where it starts, and only such a C is
// empty.
spec fn follows_blend_rules(events: [EventLine], at: Int) -> Bool {
  event = events[at]
  if event.blend_frames > 0 {
    events.get(at - 1) is some(first)
      and first.blend_frames == 0
      and first.bare_number() == event.bare_number()
      and first.track == event.track
      and first.record_out == event.record_in
  } else {
    event.record_in != event.record_out or tail_frames_by_rule(events, at) > 0
  }
}

fn can_blend(first: EventLine, second: EventLine) -> Bool {
  not first.is_blend()
    and first.bare_number() == second.bare_number()
    and first.track == second.track
    and first.record_out == second.record_in
}

fn check_blends(events: [EventLine]) {
  proved require every event in events {
    if event.blend_frames > 0 { event.record_in != event.record_out }
  }

  claim succeeds == every at in 0..events.size { follows_blend_rules(events, at) }

  for at, event in events {
    if event.is_blend() and not (at > 0 and can_blend(events[at - 1], event)) {
      message = "a dissolve or wipe has to follow a C with its number and track, whose "
        + "RECORD-OUT is its RECORD-IN"
      fail Mistake { line: event.line, message }
    }

    if event.record_in == event.record_out and tail_frames(events, at) == 0 {
      message = "the record is empty, and no dissolve or wipe follows"
      fail Mistake { line: event.line, message }
    }
  }
}

// With a speed, the source lasts under 12 hours. Without one, it's as long as the record.
spec fn has_valid_source(event: EventLine, tail: Int, given: Speed?, rate: Rate) -> Bool {
  length = record_frames_by_rule(event, rate)
  match given {
    some(speed) => not reaches(rate, speed, length + tail, rate.per_day() / 2 - 1)
    none => (event.source_out - event.source_in).floor_mod(rate.per_day()) == length
  }
}

// Whether the line uses this source frame, if it plays for this many record frames.
spec fn uses(event: EventLine, given: Speed?, rate: Rate, record_frames: Int, frame: Int) -> Bool {
  speed = given else return event.source_in <= frame < event.source_in + record_frames
  step = if speed < 0 { event.source_in - frame } else { frame - event.source_in }
  reaches(rate, speed, record_frames, step)
}

// The shot is what the record uses, and the tail handle is what playing on under a blend adds.
spec fn has_parts_of(event: EventLine, tail: Int, given: Speed?, rate: Rate, clip: Clip) -> Bool {
  length = record_frames_by_rule(event, rate)
  clip.head_handle is none and every frame: Int {
    is_in_shot = uses(event, given, rate, length, frame)
    holds(clip.shot, frame) == is_in_shot
      and holds(clip.tail_handle, frame)
        == (uses(event, given, rate, length + tail, frame) and not is_in_shot)
  }
}

// The source frame that's on screen once the line has played for this many record frames.
spec fn on_screen(event: EventLine, given: Speed?, rate: Rate, elapsed: Int) -> Int {
  speed = given else return event.source_in + elapsed
  step = elapsed * speed.abs() / motion.normal_speed_by_rule(rate, speed)
  if speed < 0 { event.source_in - step } else { event.source_in + step }
}

// No frame reaches the screen unchecked, from the line's start to the end of the blend out of it.
pub proof fn every_frame_on_screen_is_needed(
  event: EventLine,
  tail: FrameOfDay,
  given: Speed?,
  rate: Rate,
  clip: Clip,
  elapsed: Int,
) {
  require has_parts_of(event, tail, given, rate, clip)
  require 0 <= elapsed < record_frames_by_rule(event, rate) + tail
  claim clip.needs(on_screen(event, given, rate, elapsed))
}

// A line whose speed is the rate itself needs the same frames as with no speed.
pub proof fn the_rate_itself_changes_nothing(
  event: EventLine,
  tail: FrameOfDay,
  speed: Speed,
  rate: Rate,
  clip: Clip,
) {
  require motion.is_the_rate(rate, speed)
  claim has_parts_of(event, tail, speed, rate, clip) == has_parts_of(event, tail, none, rate, clip)
}

// A line with no speed needs the same frames as a plain list's row for the same shot, if the blends
// at its ends start on their cuts, as CMX's do.
pub proof fn a_plain_row_needs_the_same(
  event: EventLine,
  tail: FrameOfDay,
  rate: Rate,
  clip: Clip,
  edits: [Edit],
  at: Size,
  plain: Clip,
) {
  require has_parts_of(event, tail, none, rate, clip)
  require at < edits.size and edit_list.is_clip_of(edits, at, plain)
  require edits[at].shot.start == event.source_in
    and edits[at].shot.size() == record_frames_by_rule(event, rate)
  require edits[at].opening.before_cut == 0
    and tail == (edits.get(at + 1)?.opening.after_cut else 0)
  claim every frame: Int { clip.needs(frame) == plain.needs(frame) }
}

spec fn is_clip_of(events: [EventLine], at: Int, given: Speed?, rate: Rate, clip: Clip) -> Bool {
  events.get(at) is some(event)
    and clip.name == event.number
    and clip.line == event.line
    and clip.edit_line
      == (if event.blend_frames > 0 and at > 0 { events[at - 1].line } else { event.line })
    and clip.reel == event.reel
    and has_parts_of(event, tail_frames_by_rule(events, at), given, rate, clip)
}

// How many source frames a line uses for its shot, and how many with its tail handle.
fn source_frames(event: EventLine, tail: FrameOfDay, given: Speed?, rate: Rate) -> (Size, Size) {
  claim succeeds == has_valid_source(event, tail, given, rate)

  frames = event.record_frames(rate)
  if given is some(speed) {
    with_tail = motion.frames_used(rate, speed, frames + tail)
    if 2 * with_tail >= rate.per_day() {
      fail Mistake { line: event.line, message: "at its speed, the source lasts 12 hours or more" }
    }

    return (motion.frames_used(rate, speed, frames), with_tail)
  }

  written = rate.frames_between(event.source_in, event.source_out)
  if written != frames {
    lengths = "{written.with_noun("frame")}, but the record has {frames.with_commas()}"
    fail Mistake { line: event.line, message: "the source has {lengths}, and no M2 gives a speed" }
  }

  (frames, frames + tail)
}

// The source frames from `from` up to `to`, counting from SOURCE-IN in the direction of play.
fn played(event: EventLine, is_reverse: Bool, from: Size, to: Size) -> Span? {
  proved require from <= to <= 2 * longest_day

  if is_reverse {
    return spans.between(event.source_in + 1 - to, event.source_in + 1 - from)
  }

  spans.between(event.source_in + from, event.source_in + to)
}

fn clip_of(events: [EventLine], at: Size, given: Speed?, rate: Rate) -> Clip {
  proved require at < events.size and follows_blend_rules(events, at)
  proved require tail_frames_by_rule(events, at) <= rate.per_day()
  claim succeeds == has_valid_source(events[at], tail_frames_by_rule(events, at), given, rate)
  claim if succeeds {
    is_clip_of(events, at, given, rate, result) and result.fits(rate)
  }

  event = events[at]
  (shot, with_tail) = source_frames(event, tail_frames(events, at), given, rate)
  is_reverse = given is some(speed) and speed < 0
  Clip {
    name: event.number,
    line: event.line,
    edit_line: if event.is_blend() { events[at - 1].line } else { event.line },
    reel: event.reel,
    head_handle: none,
    shot: played(event, is_reverse, 0, shot),
    tail_handle: played(event, is_reverse, shot, with_tail),
  }
}

// Where the lines that need footage are among the first `end`.
spec fn checked_positions(events: [EventLine], end: Int) -> List<Int> {
  claim every at in result {
    0 <= at < end and at < events.size and needs_footage_by_rule(events[at])
  }

  claim every at, event in events {
    if at < end and needs_footage_by_rule(event) { result.has(at) }
  }

  if end <= 0 { return [] }
  earlier = checked_positions(events, end - 1)
  if events.get(end - 1) is some(last) and needs_footage_by_rule(last) {
    earlier + [end - 1]
  } else {
    earlier
  }
}

spec fn are_valid(events: [EventLine], speeds: Map<Int, Speed>, rate: Rate) -> Bool {
  (any event in events { event.track.is_picture })
    and (every at in 0..events.size { follows_blend_rules(events, at) })
    and every at, event in events {
      if needs_footage_by_rule(event) {
        has_valid_source(event, tail_frames_by_rule(events, at), speeds.get(event.line), rate)
      }
    }
}

// Each line that needs footage has a clip, in order, and each event is counted by its C line.
spec fn are_played_by(events: [EventLine], speeds: Map<Int, Speed>, list: Timeline) -> Bool {
  positions = checked_positions(events, events.size)
  list.edit_count == events.count(event => event.blend_frames == 0 and event.track.is_picture)
    and list.sound_event_count
      == events.count(event => event.blend_frames == 0 and not event.track.is_picture)
    and list.clips.size == positions.size
    and every index, at in positions {
      is_clip_of(events, at, speeds.get(events[at].line), list.rate, list.clips[index])
    }
}

spec fn has_clip(list: Timeline, event: EventLine) -> Bool {
  any clip in list.clips { clip.line == event.line and clip.reel == event.reel }
}

fn timeline_of(events: [EventLine], speeds: Map<Int, Speed>, rate: Rate) -> Timeline {
  proved require every event in events { event.has_valid_record(rate) }
  proved require every at in 0..events.size { follows_blend_rules(events, at) }
  claim succeeds == are_valid(events, speeds, rate)
  claim if succeeds {
    result.rate == rate and are_played_by(events, speeds, result)
  }

  claim if succeeds {
    every event in events {
      if needs_footage_by_rule(event) { has_clip(result, event) }
    }
  }

  var clips = List<Clip>()
  for at, event in events {
    invariant clips.size == checked_positions(events, at).size
    invariant every clip in clips { clip.fits(rate) }
    invariant every index, done in checked_positions(events, at) {
      is_clip_of(events, done, speeds.get(events[done].line), rate, clips[index])
    }

    invariant every done, earlier in events[..at] {
      if needs_footage_by_rule(earlier) {
        has_valid_source(earlier, tail_frames_by_rule(events, done), speeds.get(earlier.line), rate)
      }
    }

    if event.needs_footage() {
      clips.push(clip_of(events, at, speeds.get(event.line), rate))
    }
  }

  // Each event has exactly one C line.
  edit_count = events.count(event => not event.is_blend() and event.track.is_picture)
  sound_event_count = events.count(event => not event.is_blend() and not event.track.is_picture)
  if edit_count == 0 {
    fail Mistake { line: none, message: "the list has no picture events" }
  }

  Timeline(rate, clips, edit_count, sound_event_count)
}

spec fn events_among(lines: [Line]) -> List<EventLine> {
  lines.filter_map(line => if line is :event(event) { event } else { none })
}

spec fn follows_rules(lines: [Line], speeds: Map<Int, Speed>, rate: Rate) -> Bool {
  follows_speed_rules(lines)
    and are_speeds_of(speeds, lines)
    and are_valid(events_among(lines), speeds, rate)
}

// The text follows all of the rules, and this is what it plays.
pub spec fn describes(text: [u8], list: Timeline) -> Bool {
  any lines: List<Line>, speeds: Map<Int, Speed> {
    are_lines_of(lines, text, list.rate)
      and follows_rules(lines, speeds, list.rate)
      and are_played_by(events_among(lines), speeds, list)
  }
}

pub fn parse(text: Str, rate: Rate) -> Timeline {
  claim if succeeds { result.rate == rate and describes(text, result) }
  claim every list: Timeline {
    if list.rate == rate and describes(text, list) { succeeds }
  }

  // A line that starts with a digit is never skipped: it's black, it's sound, or it has a clip.
  claim if succeeds {
    every index, content in lines_of(text) {
      if content.trim_start().first() is some('0'..='9') {
        any event: EventLine {
          Line.event(event).is_written_as(content, index + 1, rate)
            and (not needs_footage_by_rule(event) or has_clip(result, event))
        }
      }
    }
  }

  lines = read_lines(text, rate)
  events = lines.filter_map(line => if line is :event(event) { event } else { none })
  prove every index, content in lines_of(text) {
    if content.trim_start().first() is some('0'..='9') {
      lines[index] is :event(event) and events.has(event)
    }
  }

  // A broken blend can leave an M2 with no line to reach, so blends are checked first.
  check_blends(events)
  timeline_of(events, find_speeds(lines), rate)
}
