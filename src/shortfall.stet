// Gathers what the clips lack, reel by reel.
part proofs/shortfall

import ./camera_log { CameraLog }
import ./clock_spans { are_apart_on_clock, covers_daily, is_same_time, join_on_clock }
import ./conform { Verdict, are_verdicts_on, is_logged }
import ./spans { Span, are_apart }
import ./timecode { Rate }
import ./timeline { Timeline }

// The frames that any clip lacks from one reel.
pub data Shortfall { reel: Text, is_reel_logged: Bool, gaps: List<Span> }

pub fn Shortfall.frame_count(self) -> Int {
  proved require are_apart(@gaps)
  claim result == @gaps.sum(gap => gap.end - gap.start)

  var count = 0
  for at, gap in @gaps {
    invariant count == @gaps[..at].sum(done => done.end - done.start)
    invariant 0 <= count and if at > 0 { count <= @gaps[at - 1].end - @gaps[0].start }

    count += gap.size()
  }

  count
}

// One of the verdicts is for a clip on this reel, and doesn't pass.
spec fn lacks_footage(list: Timeline, verdicts: [Verdict], reel: Str) -> Bool {
  require verdicts.size <= list.clips.size

  any at, verdict in verdicts { list.clips[at].reel == reel and not verdict.passes() }
}

// One of the verdicts is for a clip on this reel, and has a gap at this time of day.
spec fn lacks_daily(list: Timeline, verdicts: [Verdict], reel: Str, frame: Int) -> Bool {
  require verdicts.size <= list.clips.size

  any at, verdict in verdicts {
    list.clips[at].reel == reel and verdict.lacks_daily(list.rate, frame)
  }
}

// The shortfall says just what the verdicts do about its reel.
spec fn Shortfall.sums_up(self, list: Timeline, verdicts: [Verdict]) -> Bool {
  require verdicts.size <= list.clips.size

  (every frame: Int {
    covers_daily(list.rate, @gaps, frame) == lacks_daily(list, verdicts, @reel, frame)
  })
    and any at, verdict in verdicts {
      list.clips[at].reel == @reel and verdict.is_reel_logged == @is_reel_logged
    }
}

// Just the reels that lack footage have a shortfall, and each sums up its reel.
spec fn are_shortfalls_of(list: Timeline, verdicts: [Verdict], shortfalls: [Shortfall]) -> Bool {
  require verdicts.size <= list.clips.size

  (every reel: Text {
    (any short in shortfalls { short.reel == reel }) == lacks_footage(list, verdicts, reel)
  }) and every short in shortfalls { short.sums_up(list, verdicts) }
}

// Collects each reel's gaps as they come, without joining them.
fn gather(list: Timeline, verdicts: [Verdict]) -> Map<Text, Shortfall> {
  require verdicts.size == list.clips.size
  claim every reel: Text { result.has(reel) == lacks_footage(list, verdicts, reel) }
  claim every reel, short in result { short.reel == reel and short.sums_up(list, verdicts) }

  var found = Map<Text, Shortfall>()
  for at, verdict in verdicts {
    invariant every reel: Text { found.has(reel) == lacks_footage(list, verdicts[..at], reel) }
    invariant every reel, short in found {
      short.reel == reel and short.sums_up(list, verdicts[..at])
    }

    if verdict.passes() { continue }
    reel = list.clips[at].reel
    first = Shortfall { reel, is_reel_logged: verdict.is_reel_logged, gaps: [] }
    found.get_or_insert(reel, first).gaps.append(verdict.gaps())
  }

  found
}

// Returns a shortfall for each reel that lacks footage, in byte order of their names.
pub fn by_reel(list: Timeline, verdicts: [Verdict]) -> List<Shortfall> {
  require verdicts.size == list.clips.size
  claim are_shortfalls_of(list, verdicts, result)
  claim result.is_empty() == every verdict in verdicts { verdict.passes() }
  claim every i in 1..result.size { result[i - 1].reel < result[i].reel }
  claim every short in result { are_apart_on_clock(list.rate, short.gaps) }

  prove every at, verdict in verdicts {
    if not verdict.passes() { lacks_footage(list, verdicts, list.clips[at].reel) }
  }

  gather(list, verdicts)
    .values()
    .sorted_by(short => short.reel[..])
    .map(short => Shortfall { ..short, gaps: join_on_clock(list.rate, short.gaps) })
}
