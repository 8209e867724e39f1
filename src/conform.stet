// Decides what each edit lacks.
import ./camera_log { CameraLog }
import ./edit_list { Edit, EditList }
import ./footage { Footage, Recording, was_recorded }
import ./spans { Span, covers }
import ./timecode { Rate }

// The frames that one edit needs and that weren't recorded.
pub data Verdict { is_reel_logged: Bool, shot: List<Span> }

pub fn Verdict.passes(self) -> Bool { @shot.is_empty() }

spec fn Verdict.lacks(self, frame: Int) -> Bool { covers(@shot, frame) }

// The log at this position has a reel that the list uses, but counts its frames differently.
pub data WrongRate { log: Int, reel: Text }

spec fn is_logged(logs: [CameraLog], rate: Rate, reel: Str, frame: Int) -> Bool {
  any log in logs {
    log.rate == rate and was_recorded(rate, log.recordings, reel, frame)
  }
}

// Logs at other rates are fine, as long as the list uses none of their reels.
fn find_wrong_rate(list: EditList, logs: [CameraLog]) -> WrongRate? {
  used = Set.of(list.edits.map(item => item.reel))
  for at, log in logs {
    if log.rate == list.rate { continue }
    for recording in log.recordings {
      if used.has(recording.reel) { return WrongRate { log: at, reel: recording.reel } }
    }
  }

  none
}

fn footage_at(rate: Rate, logs: [CameraLog]) -> Footage {
  claim result.rate == rate
  claim every reel: Text, frame: Int {
    result.has(reel, frame) == is_logged(logs, rate, reel, frame)
  }

  var recordings = List<Recording>()
  for at, log in logs {
    invariant every reel: Text, frame: Int {
      was_recorded(rate, recordings, reel, frame) == is_logged(logs[..at], rate, reel, frame)
    }

    if log.rate == rate { recordings.extend(log.recordings) }
  }

  Footage.of(rate, recordings)
}

fn judge(item: Edit, recorded: Footage) -> Verdict {
  claim every frame: Int {
    result.lacks(frame) == (item.shot.has(frame) and not recorded.has(item.reel, frame))
  }

  Verdict {
    is_reel_logged: recorded.has_reel(item.reel),
    shot: recorded.missing(item.reel, item.shot),
  }
}

// Returns a verdict for each edit, in order.
pub fn check(list: EditList, logs: [CameraLog]) -> List<Verdict> {
  claim if succeeds {
    result.size == list.edits.size and every at, item in list.edits {
      every frame: Int {
        result[at].lacks(frame)
          == (item.shot.has(frame) and not is_logged(logs, list.rate, item.reel, frame))
      }
    }
  }

  if find_wrong_rate(list, logs) is some(wrong) { fail wrong }
  recorded = footage_at(list.rate, logs)
  list.edits.map(item => judge(item, recorded))
}
