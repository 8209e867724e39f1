// Decides what each edit lacks.
import ./camera_log { CameraLog }
import ./edit_list { Edit, EditList, closing }
import ./footage { Footage, Recording, mentions, was_recorded }
import ./spans { Span, are_apart, covers }
import ./timecode { Rate }

// The frames that one edit needs and that weren't recorded.
pub data Verdict {
  is_reel_logged: Bool,
  head_handle: List<Span>,
  shot: List<Span>,
  tail_handle: List<Span>,
}

pub fn Verdict.passes(self) -> Bool {
  claim result == not any frame: Int { @lacks(frame) }

  prove every gap in @head_handle { @lacks(gap.start) }
  prove every gap in @shot { @lacks(gap.start) }
  prove every gap in @tail_handle { @lacks(gap.start) }
  @head_handle.is_empty() and @shot.is_empty() and @tail_handle.is_empty()
}

spec fn Verdict.lacks(self, frame: Int) -> Bool {
  covers(@head_handle, frame) or covers(@shot, frame) or covers(@tail_handle, frame)
}

// An edit needs its shot, and a handle for the transition at each end.
spec fn needs(edits: [Edit], at: Int, frame: Int) -> Bool {
  tail = if at + 1 < edits.size { edits[at + 1].opening.after_cut } else { 0 }
  edits[at].shot.start - edits[at].opening.before_cut <= frame < edits[at].shot.end + tail
}

// Each gap is filed under the part that it lies in. A part's gaps are in order, and never touch.
spec fn Verdict.is_filed_around(self, shot: Span) -> Bool {
  (every frame: Int {
    if covers(@head_handle, frame) { frame < shot.start }
  })
    and (every frame: Int {
      if covers(@shot, frame) { shot.has(frame) }
    })
    and (every frame: Int {
      if covers(@tail_handle, frame) { frame >= shot.end }
    })
    and are_apart(@head_handle)
    and are_apart(@shot)
    and are_apart(@tail_handle)
}

// The log at this position has a reel that the list uses, but counts its frames differently.
pub data WrongRate { log: Int, reel: Text }

spec fn is_logged(logs: [CameraLog], rate: Rate, reel: Str, frame: Int) -> Bool {
  any log in logs {
    log.rate == rate and was_recorded(rate, log.recordings, reel, frame)
  }
}

// Every frame that any edit needs was recorded on that edit's reel.
pub spec fn has_all_footage(list: EditList, logs: [CameraLog]) -> Bool {
  every at, item in list.edits {
    every frame: Int {
      if needs(list.edits, at, frame) { is_logged(logs, list.rate, item.reel, frame) }
    }
  }
}

spec fn can_blend(logs: [CameraLog], rate: Rate, outgoing: Edit, incoming: Edit) -> Bool {
  every offset in -incoming.opening.before_cut..incoming.opening.after_cut {
    is_logged(logs, rate, outgoing.reel, outgoing.shot.end + offset)
      and is_logged(logs, rate, incoming.reel, incoming.shot.start + offset)
  }
}

spec fn has_wrong_rate(list: EditList, logs: [CameraLog]) -> Bool {
  any log in logs {
    log.rate != list.rate and any recording in log.recordings {
      any item in list.edits { item.reel == recording.reel }
    }
  }
}

spec fn WrongRate.is_true_of(self, list: EditList, logs: [CameraLog]) -> Bool {
  logs.get(@log) is some(log)
    and log.rate != list.rate
    and mentions(log.recordings, @reel)
    and any item in list.edits { item.reel == @reel }
}

// Logs at other rates are fine, as long as the list uses none of their reels.
fn find_wrong_rate(list: EditList, logs: [CameraLog]) -> WrongRate? {
  claim (result is not none) == has_wrong_rate(list, logs)
  claim if result is some(wrong) { wrong.is_true_of(list, logs) }

  used = Set.of(list.edits.map(item => item.reel))
  for at, log in logs {
    if log.rate == list.rate { continue }
    for recording in log.recordings {
      if used.has(recording.reel) { return WrongRate { log: at, reel: recording.reel } }
    }
  }

  none
}

fn footage_at(rate: Rate, logs: [CameraLog]) -> Footage {
  claim result.rate == rate
  claim every reel: Text, frame: Int {
    result.has(reel, frame) == is_logged(logs, rate, reel, frame)
  }

  claim every reel: Text {
    result.has_reel(reel) == any log in logs { log.rate == rate and mentions(log.recordings, reel) }
  }

  var recordings = List<Recording>()
  for at, log in logs {
    invariant every reel: Text, frame: Int {
      was_recorded(rate, recordings, reel, frame) == is_logged(logs[..at], rate, reel, frame)
    }

    invariant every reel: Text {
      mentions(recordings, reel)
        == any done in logs[..at] { done.rate == rate and mentions(done.recordings, reel) }
    }

    if log.rate == rate { recordings.extend(log.recordings) }
  }

  Footage.of(rate, recordings)
}

// A cut's handles are empty, which a Span can't be.
fn missing_between(recorded: Footage, reel: Str, start: Int, end: Int) -> List<Span> {
  spec day = recorded.rate.per_day()
  proved require -day <= start <= end <= 2 * day and end - start <= day

  if start == end { [] } else { recorded.missing(reel, Span { start, end }) }
}

fn judge(list: EditList, at: Int, recorded: Footage) -> Verdict {
  require 0 <= at < list.edits.size
  proved require recorded.rate == list.rate
  claim every frame: Int {
    result.lacks(frame)
      == (needs(list.edits, at, frame) and not recorded.has(list.edits[at].reel, frame))
  }

  claim result.is_filed_around(list.edits[at].shot)
  claim result.is_reel_logged == recorded.has_reel(list.edits[at].reel)

  item = list.edits[at]
  first = item.shot.start - item.opening.before_cut
  past = item.shot.end + closing(list.edits, at).after_cut
  Verdict {
    is_reel_logged: recorded.has_reel(item.reel),
    head_handle: missing_between(recorded, item.reel, first, item.shot.start),
    shot: missing_between(recorded, item.reel, item.shot.start, item.shot.end),
    tail_handle: missing_between(recorded, item.reel, item.shot.end, past),
  }
}

// Returns a verdict for each edit, in order.
pub fn check(list: EditList, logs: [CameraLog]) -> List<Verdict> {
  claim fails == has_wrong_rate(list, logs)
  claim if fails wrong { wrong.is_true_of(list, logs) }
  claim if succeeds {
    result.size == list.edits.size and every at, item in list.edits {
      every frame: Int {
        result[at].lacks(frame)
          == (needs(list.edits, at, frame) and not is_logged(logs, list.rate, item.reel, frame))
      }
    }
  }

  claim if succeeds {
    every at, item in list.edits { result[at].is_filed_around(item.shot) }
  }

  claim if succeeds {
    (every verdict in result { verdict.passes() }) == has_all_footage(list, logs)
  }

  // A reel is said to be in no log only if no log has a row for it, at any rate.
  claim if succeeds {
    every at, item in list.edits {
      result[at].is_reel_logged == any log in logs { mentions(log.recordings, item.reel) }
    }
  }

  // If two neighbors pass, neither picture is missing at any moment of the blend between them.
  claim if succeeds {
    every at in 1..list.edits.size {
      if result[at - 1].passes() and result[at].passes() {
        can_blend(logs, list.rate, list.edits[at - 1], list.edits[at])
      }
    }
  }

  if find_wrong_rate(list, logs) is some(wrong) { fail wrong }
  recorded = footage_at(list.rate, logs)
  List.filled_by(list.edits.size, at => judge(list, at, recorded))
}
