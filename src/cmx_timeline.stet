// Builds the timeline of a CMX list: a clip for each line that needs footage, and the counts.
import ./cmx_blends { follows_blend_rules, tail_frames_by_rule }
import ./cmx_clip { clip_of, has_valid_source, is_clip_of }
import ./cmx_line { EventLine, needs_footage_by_rule }
import ./motion { Speed }
import ./text_file { Mistake }
import ./timecode { Rate }
import ./timeline { Clip, Timeline }

// Where the lines that need footage are among the first `end`.
spec fn checked_positions(events: [EventLine], end: Int) -> List<Int> {
  claim every at in result {
    0 <= at < end and at < events.size and needs_footage_by_rule(events[at])
  }

  claim every at, event in events {
    if at < end and needs_footage_by_rule(event) { result.has(at) }
  }

  if end <= 0 { return [] }
  earlier = checked_positions(events, end - 1)
  if events.get(end - 1) is some(last) and needs_footage_by_rule(last) {
    earlier + [end - 1]
  } else {
    earlier
  }
}

pub spec fn are_valid(events: [EventLine], speeds: Map<Int, Speed>, rate: Rate) -> Bool {
  (any event in events { event.track.is_picture })
    and (every at in 0..events.size { follows_blend_rules(events, at) })
    and every at, event in events {
      if needs_footage_by_rule(event) {
        has_valid_source(event, tail_frames_by_rule(events, at), speeds.get(event.line), rate)
      }
    }
}

// Each line that needs footage has a clip, in order, and each event is counted by its C line.
pub spec fn are_played_by(events: [EventLine], speeds: Map<Int, Speed>, list: Timeline) -> Bool {
  positions = checked_positions(events, events.size)
  list.edit_count == events.count(event => event.blend_frames == 0 and event.track.is_picture)
    and list.sound_event_count
      == events.count(event => event.blend_frames == 0 and not event.track.is_picture)
    and list.clips.size == positions.size
    and every index, at in positions {
      is_clip_of(events, at, speeds.get(events[at].line), list.rate, list.clips[index])
    }
}

pub spec fn has_clip(list: Timeline, event: EventLine) -> Bool {
  any clip in list.clips { clip.line == event.line and clip.reel == event.reel }
}

pub fn timeline_of(events: [EventLine], speeds: Map<Int, Speed>, rate: Rate) -> Timeline {
  proved require every event in events { event.has_valid_record(rate) }
  proved require every at in 0..events.size { follows_blend_rules(events, at) }
  claim succeeds == are_valid(events, speeds, rate)
  claim if succeeds {
    result.rate == rate and are_played_by(events, speeds, result)
  }

  claim if succeeds {
    every event in events {
      if needs_footage_by_rule(event) { has_clip(result, event) }
    }
  }

  var clips = List<Clip>()
  for at, event in events {
    invariant clips.size == checked_positions(events, at).size
    invariant every index, done in checked_positions(events, at) {
      is_clip_of(events, done, speeds.get(events[done].line), rate, clips[index])
    }

    invariant every done, earlier in events[..at] {
      if needs_footage_by_rule(earlier) {
        has_valid_source(earlier, tail_frames_by_rule(events, done), speeds.get(earlier.line), rate)
      }
    }

    if event.needs_footage() {
      clips.push(clip_of(events, at, speeds.get(event.line), rate))
    }
  }

  // Each event has exactly one C line.
  edit_count = events.count(event => not event.is_blend() and event.track.is_picture)
  sound_event_count = events.count(event => not event.is_blend() and not event.track.is_picture)
  if edit_count == 0 {
    fail Mistake { line: none, message: "the list has no picture events" }
  }

  Timeline(rate, clips, edit_count, sound_event_count)
}
