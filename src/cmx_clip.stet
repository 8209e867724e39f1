// Works out the source frames that one event line of a CMX list plays.
part proofs/cmx_clip

import ./cmx_blends { follows_blend_rules, tail_frames, tail_frames_by_rule }
import ./cmx_line { EventLine, record_frames_by_rule }
import ./edit_list { Edit }
import ./motion { Speed, reaches }
import ./spans { Span, holds }
import ./text_file { Mistake }
import ./timecode { FrameOfDay, Rate, longest_day }
import ./timeline { Clip }

// With a speed, the source lasts under 12 hours. Without one, it's as long as the record.
pub spec fn has_valid_source(event: EventLine, tail: Int, given: Speed?, rate: Rate) -> Bool {
  length = record_frames_by_rule(event, rate)
  match given {
    some(speed) => not reaches(rate, speed, length + tail, rate.per_day() / 2 - 1)
    none => (event.source_out - event.source_in).floor_mod(rate.per_day()) == length
  }
}

// Whether the line uses this source frame, if it plays for this many record frames.
spec fn uses(event: EventLine, given: Speed?, rate: Rate, record_frames: Int, frame: Int) -> Bool {
  speed = given else return event.source_in <= frame < event.source_in + record_frames
  step = if speed < 0 { event.source_in - frame } else { frame - event.source_in }
  reaches(rate, speed, record_frames, step)
}

// The shot is what the record uses, and the tail handle is what playing on under a blend adds.
spec fn has_parts_of(event: EventLine, tail: Int, given: Speed?, rate: Rate, clip: Clip) -> Bool {
  length = record_frames_by_rule(event, rate)
  clip.head_handle is none and every frame: Int {
    is_in_shot = uses(event, given, rate, length, frame)
    holds(clip.shot, frame) == is_in_shot
      and holds(clip.tail_handle, frame)
        == (uses(event, given, rate, length + tail, frame) and not is_in_shot)
  }
}

pub spec fn is_clip_of(
  events: [EventLine],
  at: Int,
  given: Speed?,
  rate: Rate,
  clip: Clip,
) -> Bool {
  events.get(at) is some(event)
    and clip.name == event.number
    and clip.line == event.line
    and clip.edit_line
      == (if event.blend_frames > 0 and at > 0 { events[at - 1].line } else { event.line })
    and clip.reel == event.reel
    and has_parts_of(event, tail_frames_by_rule(events, at), given, rate, clip)
}

// How many source frames a line uses for its shot, and how many with its tail handle.
fn source_frames(event: EventLine, tail: FrameOfDay, given: Speed?, rate: Rate) -> (Size, Size) {
  claim succeeds == has_valid_source(event, tail, given, rate)

  frames = event.record_frames(rate)
  if given is some(speed) {
    with_tail = motion.frames_used(rate, speed, frames + tail)
    if 2 * with_tail >= rate.per_day() {
      fail Mistake { line: event.line, message: "at its speed, the source lasts 12 hours or more" }
    }

    return (motion.frames_used(rate, speed, frames), with_tail)
  }

  written = rate.frames_between(event.source_in, event.source_out)
  if written != frames {
    lengths = "{written.with_noun("frame")}, but the record has {frames.with_commas()}"
    fail Mistake { line: event.line, message: "the source has {lengths}, and no M2 gives a speed" }
  }

  (frames, frames + tail)
}

// The source frames from `from` up to `to`, counting from SOURCE-IN in the direction of play.
fn played(event: EventLine, is_reverse: Bool, from: Size, to: Size) -> Span? {
  proved require from <= to <= 2 * longest_day

  if is_reverse {
    return spans.between(event.source_in + 1 - to, event.source_in + 1 - from)
  }

  spans.between(event.source_in + from, event.source_in + to)
}

pub fn clip_of(events: [EventLine], at: Size, given: Speed?, rate: Rate) -> Clip {
  proved require at < events.size and follows_blend_rules(events, at)
  proved require tail_frames_by_rule(events, at) <= rate.per_day()
  claim succeeds == has_valid_source(events[at], tail_frames_by_rule(events, at), given, rate)
  claim if succeeds {
    is_clip_of(events, at, given, rate, result) and result.fits(rate)
  }

  event = events[at]
  (shot, with_tail) = source_frames(event, tail_frames(events, at), given, rate)
  is_reverse = given is some(speed) and speed < 0
  Clip {
    name: event.number,
    line: event.line,
    edit_line: if event.is_blend() { events[at - 1].line } else { event.line },
    reel: event.reel,
    head_handle: none,
    shot: played(event, is_reverse, 0, shot),
    tail_handle: played(event, is_reverse, shot, with_tail),
  }
}
