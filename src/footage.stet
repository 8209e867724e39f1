// What was recorded on each reel, on a clock that wraps at midnight.
part proofs/footage

import ./clock_spans { is_daily_in, on_first_day }
import ./spans { Coverage, Span, are_apart, covers }
import ./timecode { Rate, longest_day }

// One entry of a camera log. If it runs through midnight, its span goes on into the next day.
pub data Recording { reel: Text, span: Span } where span.size() <= longest_day

pub spec fn was_recorded(rate: Rate, recordings: [Recording], reel: Str, frame: Int) -> Bool {
  any recording in recordings {
    recording.reel == reel and is_daily_in(rate, recording.span, frame)
  }
}

pub spec fn mentions(recordings: [Recording], reel: Str) -> Bool {
  any recording in recordings { recording.reel == reel }
}

// Every repeat of a span that reaches into the first two days.
fn repeats_of(rate: Rate, span: Span) -> List<Span> {
  proved require span.size() <= longest_day
  claim every frame in 0..2 * rate.per_day() {
    covers(result, frame) == is_daily_in(rate, span, frame)
  }

  first = on_first_day(rate, span)
  prove every frame in 0..2 * rate.per_day() {
    is_daily_in(rate, span, frame) == is_daily_in(rate, first, frame)
  }

  [first.moved_by(-rate.per_day()), first, first.moved_by(rate.per_day())]
}

// Each reel's frames are laid out over two days, so that a search never has to wrap.
pub type Footage { pub readonly rate: Rate, reels: Map<Text, Coverage> }
  claim every _, coverage in @reels {
    every frame in 0..@rate.per_day() {
      coverage.has(frame) == coverage.has(frame + @rate.per_day())
    }
  }

pub spec fn Footage.has(self, reel: Str, frame: Int) -> Bool {
  @reels.get(reel) is some(coverage) and coverage.has(frame.floor_mod(@rate.per_day()))
}

pub fn Footage.of(rate: Rate, recordings: [Recording]) -> Footage {
  claim result.rate == rate
  claim every reel: Text, frame: Int {
    result.has(reel, frame) == was_recorded(rate, recordings, reel, frame)
  }

  claim every reel: Text { result.has_reel(reel) == mentions(recordings, reel) }

  var repeats = Map<Text, List<Span>>()
  for at, recording in recordings {
    invariant every reel: Text { repeats.has(reel) == mentions(recordings[..at], reel) }
    invariant every reel: Text {
      every frame in 0..2 * rate.per_day() {
        (repeats.get(reel) is some(spans) and covers(spans, frame))
          == was_recorded(rate, recordings[..at], reel, frame)
      }
    }

    repeats.get_or_insert(recording.reel, []).append(repeats_of(rate, recording.span))
  }

  var reels = Map<Text, Coverage>()
  for reel, spans in repeats { reels[reel] = Coverage.of(spans) }
  prove every reel: Text, frame: Int {
    (reels.get(reel) is some(coverage) and coverage.has(frame))
      == (repeats.get(reel) is some(spans) and covers(spans, frame))
  }

  prove every reel: Text, frame: Int {
    was_recorded(rate, recordings, reel, frame)
      == was_recorded(rate, recordings, reel, frame.floor_mod(rate.per_day()))
  } by {
    only_time_of_day_matters(rate, recordings, reel, frame)
  }

  Footage { rate, reels }
}

pub fn Footage.has_reel(self, reel: Str) -> Bool { @reels.has(reel) }

// The parts of `wanted` that weren't recorded, in order. A gap through midnight is one span.
pub fn Footage.missing(self, reel: Str, wanted: Span) -> List<Span> {
  require wanted.size() <= @rate.per_day()
  claim every frame: Int {
    covers(result, frame) == (wanted.has(frame) and not @has(reel, frame))
  }

  claim are_apart(result)

  coverage = @reels.get(reel) else return [wanted]
  searched = on_first_day(@rate, wanted)
  shift = wanted.start - searched.start
  prove every frame: Int {
    if wanted.has(frame) { @has(reel, frame) == coverage.has(frame - shift) }
  }

  gaps = coverage.gaps(searched)
  prove every gap in gaps { covers(gaps, gap.start) and covers(gaps, gap.end - 1) }
  all_moved_by(gaps, shift)
}

fn all_moved_by(spans: [Span], frames: Int) -> List<Span> {
  proved require every span in spans { span.can_move_by(frames) }
  claim every frame: Int { covers(result, frame) == covers(spans, frame - frames) }
  claim are_apart(result) == are_apart(spans)

  spans.map(span => span.moved_by(frames))
}
