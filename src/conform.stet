// Decides what each clip lacks.
part proofs/conform

import ./camera_log { CameraLog }
import ./clock_spans { covers_daily, is_same_time }
import ./footage { Footage, Recording, mentions, was_recorded }
import ./spans { Span, are_apart, covers, holds }
import ./timecode { Rate }
import ./timeline { Clip, Timeline, fits_in_a_day }

// The frames that one clip needs and that weren't recorded.
pub data Verdict {
  is_reel_logged: Bool,
  head_handle: List<Span>,
  shot: List<Span>,
  tail_handle: List<Span>,
}

pub fn Verdict.passes(self) -> Bool {
  claim result == not any frame: Int { @lacks(frame) }

  prove every gap in @head_handle { @lacks(gap.start) }
  prove every gap in @shot { @lacks(gap.start) }
  prove every gap in @tail_handle { @lacks(gap.start) }
  @head_handle.is_empty() and @shot.is_empty() and @tail_handle.is_empty()
}

pub fn Verdict.gaps(self) -> List<Span> {
  claim every rate: Rate, frame: Int {
    covers_daily(rate, result, frame) == @lacks_daily(rate, frame)
  }

  @head_handle + @shot + @tail_handle
}

// One of the gaps has this frame's time of day.
pub spec fn Verdict.lacks_daily(self, rate: Rate, frame: Int) -> Bool {
  covers_daily(rate, @head_handle, frame)
    or covers_daily(rate, @shot, frame)
    or covers_daily(rate, @tail_handle, frame)
}

pub spec fn Verdict.lacks(self, frame: Int) -> Bool {
  covers(@head_handle, frame) or covers(@shot, frame) or covers(@tail_handle, frame)
}

// Each gap is filed under the part that it lies in. A part's gaps are in order, and never touch.
spec fn Verdict.is_filed_under(self, clip: Clip) -> Bool {
  (every frame: Int {
    if covers(@head_handle, frame) { holds(clip.head_handle, frame) }
  })
    and (every frame: Int {
      if covers(@shot, frame) { holds(clip.shot, frame) }
    })
    and (every frame: Int {
      if covers(@tail_handle, frame) { holds(clip.tail_handle, frame) }
    })
    and are_apart(@head_handle)
    and are_apart(@shot)
    and are_apart(@tail_handle)
}

// The log at this position has a reel that the list uses, but counts its frames differently.
pub data WrongRate { log: Int, reel: Text }

pub spec fn is_logged(logs: [CameraLog], rate: Rate, reel: Str, frame: Int) -> Bool {
  any log in logs {
    log.rate == rate and was_recorded(rate, log.recordings, reel, frame)
  }
}

// Every frame that any clip needs was recorded on that clip's reel.
pub spec fn has_all_footage(list: Timeline, logs: [CameraLog]) -> Bool {
  every clip in list.clips {
    every frame: Int {
      if clip.needs(frame) { is_logged(logs, list.rate, clip.reel, frame) }
    }
  }
}

// Each clip's verdict has just the frames that it needs and that weren't logged.
pub spec fn are_verdicts_on(list: Timeline, logs: [CameraLog], verdicts: [Verdict]) -> Bool {
  verdicts.size == list.clips.size and every at, clip in list.clips {
    every frame: Int {
      verdicts[at].lacks(frame)
        == (clip.needs(frame) and not is_logged(logs, list.rate, clip.reel, frame))
    }
  }
}

spec fn has_wrong_rate(list: Timeline, logs: [CameraLog]) -> Bool {
  any log in logs {
    log.rate != list.rate and any recording in log.recordings {
      any clip in list.clips { clip.reel == recording.reel }
    }
  }
}

spec fn WrongRate.is_true_of(self, list: Timeline, logs: [CameraLog]) -> Bool {
  logs.get(@log) is some(log)
    and log.rate != list.rate
    and mentions(log.recordings, @reel)
    and any clip in list.clips { clip.reel == @reel }
}

// Logs at other rates are fine, as long as the list uses none of their reels.
fn find_wrong_rate(list: Timeline, logs: [CameraLog]) -> WrongRate? {
  claim (result is not none) == has_wrong_rate(list, logs)
  claim if result is some(wrong) { wrong.is_true_of(list, logs) }

  used = Set.of(list.clips.map(clip => clip.reel))
  for at, log in logs {
    if log.rate == list.rate { continue }
    for recording in log.recordings {
      if used.has(recording.reel) { return WrongRate { log: at, reel: recording.reel } }
    }
  }

  none
}

fn footage_at(rate: Rate, logs: [CameraLog]) -> Footage {
  claim result.rate == rate
  claim every reel: Text, frame: Int {
    result.has(reel, frame) == is_logged(logs, rate, reel, frame)
  }

  claim every reel: Text {
    result.has_reel(reel) == any log in logs { log.rate == rate and mentions(log.recordings, reel) }
  }

  var recordings = List<Recording>()
  for at, log in logs {
    invariant every reel: Text, frame: Int {
      was_recorded(rate, recordings, reel, frame) == is_logged(logs[..at], rate, reel, frame)
    }

    invariant every reel: Text {
      mentions(recordings, reel)
        == any done in logs[..at] { done.rate == rate and mentions(done.recordings, reel) }
    }

    if log.rate == rate { recordings.extend(log.recordings) }
  }

  Footage.of(rate, recordings)
}

fn missing_from(recorded: Footage, reel: Str, part: Span?) -> List<Span> {
  proved require fits_in_a_day(recorded.rate, part)

  if part is some(span) { recorded.missing(reel, span) } else { [] }
}

fn judge(clip: Clip, recorded: Footage) -> Verdict {
  proved require clip.fits(recorded.rate)
  claim every frame: Int {
    result.lacks(frame) == (clip.needs(frame) and not recorded.has(clip.reel, frame))
  }

  claim result.is_filed_under(clip)
  claim result.is_reel_logged == recorded.has_reel(clip.reel)

  Verdict {
    is_reel_logged: recorded.has_reel(clip.reel),
    head_handle: missing_from(recorded, clip.reel, clip.head_handle),
    shot: missing_from(recorded, clip.reel, clip.shot),
    tail_handle: missing_from(recorded, clip.reel, clip.tail_handle),
  }
}

// Returns a verdict for each clip, in order.
pub fn check(list: Timeline, logs: [CameraLog]) -> List<Verdict> {
  claim fails == has_wrong_rate(list, logs)
  claim if fails wrong { wrong.is_true_of(list, logs) }
  claim if succeeds { are_verdicts_on(list, logs, result) }
  claim if succeeds {
    every at, clip in list.clips { result[at].is_filed_under(clip) }
  }

  claim if succeeds {
    (every verdict in result { verdict.passes() }) == has_all_footage(list, logs)
  }

  // A reel is said to be in no log only if no log has a row for it, at any rate.
  claim if succeeds {
    every at, clip in list.clips {
      result[at].is_reel_logged == any log in logs { mentions(log.recordings, clip.reel) }
    }
  }

  if find_wrong_rate(list, logs) is some(wrong) { fail wrong }
  recorded = footage_at(list.rate, logs)
  list.clips.map(clip => judge(clip, recorded))
}
