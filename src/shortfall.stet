// Gathers what the clips lack, reel by reel.
import ./conform { Verdict }
import ./footage { join_on_clock }
import ./spans { Span }
import ./timeline { Timeline }

// The frames that any clip lacks from one reel.
pub data Shortfall { reel: Text, is_reel_logged: Bool, gaps: List<Span> }

pub fn Shortfall.frame_count(self) -> Int { @gaps.sum(gap => gap.size()) }

// Returns a shortfall for each reel that lacks footage, in byte order of their names.
pub fn by_reel(list: Timeline, verdicts: [Verdict]) -> List<Shortfall> {
  require verdicts.size == list.clips.size

  var found = Map<Text, Shortfall>()
  for at, verdict in verdicts {
    if verdict.passes() { continue }
    reel = list.clips[at].reel
    first = Shortfall { reel, is_reel_logged: verdict.is_reel_logged, gaps: [] }
    found.get_or_insert(reel, first).gaps.append(verdict.gaps())
  }

  found.values()
    .sorted_by(short => short.reel[..])
    .map(short => Shortfall { ..short, gaps: join_on_clock(list.rate, short.gaps) })
}
