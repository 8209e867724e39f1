// Checks that each dissolve or wipe of a CMX list fits the event line before it.
import ./cmx_line { EventLine }
import ./text_file { Mistake }
import ./timecode { FrameOfDay }

// The rule for `tail_frames`, which is kept apart so that one slip can't change both.
pub spec fn tail_frames_by_rule(events: [EventLine], at: Int) -> Int {
  if 0 <= at + 1 < events.size { events[at + 1].blend_frames } else { 0 }
}

// How many frames the line at this position plays on for, under a blend into the next.
pub fn tail_frames(events: [EventLine], at: Size) -> FrameOfDay {
  claim result == tail_frames_by_rule(events, at)

  if events.get(at + 1) is some(next) { next.blend_frames } else { 0 }
}

// A blend follows a C with its number and track that ends where it starts, and only such a C is
// empty.
pub spec fn follows_blend_rules(events: [EventLine], at: Int) -> Bool {
  event = events[at]
  if event.blend_frames > 0 {
    events.get(at - 1) is some(first)
      and first.blend_frames == 0
      and first.bare_number() == event.bare_number()
      and first.track == event.track
      and first.record_out == event.record_in
  } else {
    event.record_in != event.record_out or tail_frames_by_rule(events, at) > 0
  }
}

fn can_blend(first: EventLine, second: EventLine) -> Bool {
  not first.is_blend()
    and first.bare_number() == second.bare_number()
    and first.track == second.track
    and first.record_out == second.record_in
}

pub fn check_blends(events: [EventLine]) {
  proved require every event in events {
    if event.blend_frames > 0 { event.record_in != event.record_out }
  }

  claim succeeds == every at in 0..events.size { follows_blend_rules(events, at) }

  for at, event in events {
    if event.is_blend() and not (at > 0 and can_blend(events[at - 1], event)) {
      message = "a dissolve or wipe has to follow a C with its number and track, whose "
        + "RECORD-OUT is its RECORD-IN"
      fail Mistake { line: event.line, message }
    }

    if event.record_in == event.record_out and tail_frames(events, at) == 0 {
      message = "the record is empty, and no dissolve or wipe follows"
      fail Mistake { line: event.line, message }
    }
  }
}
