// What was recorded on each reel, on a clock that wraps at midnight.
import ./spans { Coverage, Span, are_apart, covers }
import ./timecode { Rate, longest_day }

// One entry of a camera log. If it runs through midnight, its span goes on into the next day.
pub data Recording { reel: Text, span: Span } where span.size() <= longest_day

// Whether a frame falls in a span that's repeated every day.
pub spec fn is_daily_in(rate: Rate, span: Span, frame: Int) -> Bool {
  (frame - span.start).floor_mod(rate.per_day()) < span.end - span.start
}

pub spec fn was_recorded(rate: Rate, recordings: [Recording], reel: Str, frame: Int) -> Bool {
  any recording in recordings {
    recording.reel == reel and is_daily_in(rate, recording.span, frame)
  }
}

pub spec fn mentions(recordings: [Recording], reel: Str) -> Bool {
  any recording in recordings { recording.reel == reel }
}

// Moves a span by whole days, so that it starts on the first.
fn on_first_day(rate: Rate, span: Span) -> Span {
  proved require span.size() <= longest_day

  start = span.start.floor_mod(rate.per_day())
  Span { start, end: start + span.size() }
}

// Every repeat of a span that reaches into the first two days.
fn repeats_of(rate: Rate, span: Span) -> List<Span> {
  proved require span.size() <= longest_day
  claim every frame in 0..2 * rate.per_day() {
    covers(result, frame) == is_daily_in(rate, span, frame)
  }

  first = on_first_day(rate, span)
  prove every frame in 0..2 * rate.per_day() {
    is_daily_in(rate, span, frame) == is_daily_in(rate, first, frame)
  }

  [first.moved_by(-rate.per_day()), first, first.moved_by(rate.per_day())]
}

// Each reel's frames are laid out over two days, so that a search never has to wrap.
pub type Footage { pub readonly rate: Rate, reels: Map<Text, Coverage> }
  claim every _, coverage in @reels {
    every frame in 0..@rate.per_day() {
      coverage.has(frame) == coverage.has(frame + @rate.per_day())
    }
  }

pub spec fn Footage.has(self, reel: Str, frame: Int) -> Bool {
  @reels.get(reel) is some(coverage) and coverage.has(frame.floor_mod(@rate.per_day()))
}

pub fn Footage.of(rate: Rate, recordings: [Recording]) -> Footage {
  claim result.rate == rate
  claim every reel: Text, frame: Int {
    result.has(reel, frame) == was_recorded(rate, recordings, reel, frame)
  }

  claim every reel: Text { result.has_reel(reel) == mentions(recordings, reel) }

  var repeats = Map<Text, List<Span>>()
  for at, recording in recordings {
    invariant every reel: Text { repeats.has(reel) == mentions(recordings[..at], reel) }
    invariant every reel: Text {
      every frame in 0..2 * rate.per_day() {
        (repeats.get(reel) is some(spans) and covers(spans, frame))
          == was_recorded(rate, recordings[..at], reel, frame)
      }
    }

    repeats.get_or_insert(recording.reel, []).append(repeats_of(rate, recording.span))
  }

  var reels = Map<Text, Coverage>()
  for reel, spans in repeats { reels[reel] = Coverage.of(spans) }
  prove every reel: Text, frame: Int {
    (reels.get(reel) is some(coverage) and coverage.has(frame))
      == (repeats.get(reel) is some(spans) and covers(spans, frame))
  }

  prove every reel: Text, frame: Int {
    was_recorded(rate, recordings, reel, frame)
      == was_recorded(rate, recordings, reel, frame.floor_mod(rate.per_day()))
  } by {
    only_time_of_day_matters(rate, recordings, reel, frame)
  }

  Footage { rate, reels }
}

pub proof fn only_time_of_day_matters(rate: Rate, recordings: [Recording], reel: Str, frame: Int) {
  claim was_recorded(rate, recordings, reel, frame)
    == was_recorded(rate, recordings, reel, frame.floor_mod(rate.per_day()))
}

pub fn Footage.has_reel(self, reel: Str) -> Bool { @reels.has(reel) }

// The parts of `wanted` that weren't recorded, in order. A gap through midnight is one span.
pub fn Footage.missing(self, reel: Str, wanted: Span) -> List<Span> {
  require wanted.size() <= @rate.per_day()
  claim every frame: Int {
    covers(result, frame) == (wanted.has(frame) and not @has(reel, frame))
  }

  claim are_apart(result)

  coverage = @reels.get(reel) else return [wanted]
  searched = on_first_day(@rate, wanted)
  shift = wanted.start - searched.start
  prove every frame: Int {
    if wanted.has(frame) { @has(reel, frame) == coverage.has(frame - shift) }
  }

  gaps = coverage.gaps(searched)
  prove every gap in gaps { covers(gaps, gap.start) and covers(gaps, gap.end - 1) }
  all_moved_by(gaps, shift)
}

fn all_moved_by(spans: [Span], frames: Int) -> List<Span> {
  proved require every span in spans { span.can_move_by(frames) }
  claim every frame: Int { covers(result, frame) == covers(spans, frame - frames) }
  claim are_apart(result) == are_apart(spans)

  spans.map(span => span.moved_by(frames))
}

// Whether one of the spans has this frame's time of day.
pub spec fn covers_daily(rate: Rate, spans: [Span], frame: Int) -> Bool {
  any span in spans { is_daily_in(rate, span, frame) }
}

// The spans start on the first day, in order, and no two overlap or touch, even through midnight.
// None has a time of day twice.
pub spec fn are_apart_on_clock(rate: Rate, spans: [Span]) -> Bool {
  day = rate.per_day()
  are_apart(spans)
    and (every span in spans { 0 <= span.start < day and span.end <= span.start + day })
    and if spans.size > 1 { spans[spans.size - 1].end < spans[0].start + day }
}

spec fn are_within_a_day(rate: Rate, spans: [Span]) -> Bool {
  every span in spans { 0 <= span.start and span.end <= rate.per_day() }
}

// The same times of day, in spans that stay between the first two midnights.
fn cut_at_midnight(rate: Rate, span: Span) -> List<Span> {
  claim are_within_a_day(rate, result)
  claim every frame in 0..rate.per_day() { covers(result, frame) == is_daily_in(rate, span, frame) }

  day = rate.per_day()
  if span.size() >= day { return [Span { start: 0, end: day }] }
  first = on_first_day(rate, span)
  if first.end <= day { return [first] }
  [Span { start: first.start, end: day }, Span { start: 0, end: first.end - day }]
}

// The times of day that the spans have, from one midnight to the next.
fn runs_of_day(rate: Rate, spans: [Span]) -> List<Span> {
  claim are_apart(result) and are_within_a_day(rate, result)
  claim every frame in 0..rate.per_day() {
    covers(result, frame) == covers_daily(rate, spans, frame)
  }

  var pieces = List<Span>()
  for at, span in spans {
    invariant are_within_a_day(rate, pieces)
    invariant every frame in 0..rate.per_day() {
      covers(pieces, frame) == covers_daily(rate, spans[..at], frame)
    }

    pieces.append(cut_at_midnight(rate, span))
  }

  runs = Coverage.of(pieces).runs
  prove every run in runs { covers(runs, run.start) and covers(runs, run.end - 1) }
  runs
}

// If one run ends at midnight and another starts there, they become one.
fn join_at_midnight(rate: Rate, runs: [Span]) -> List<Span> {
  proved require are_apart(runs) and are_within_a_day(rate, runs)
  claim every frame in 0..rate.per_day() {
    covers_daily(rate, result, frame) == covers(runs, frame)
  }

  claim are_apart_on_clock(rate, result)

  if runs.size < 2 { return runs }
  day = rate.per_day()
  first = runs[0]
  last = runs[runs.size - 1]
  if first.start > 0 or last.end < day { return runs }
  runs[1..runs.size - 1] + [Span { start: last.start, end: day + first.end }]
}

// Joins spans from any day that overlap or touch on the clock, and sorts them by the time at which
// they start. So one that runs through midnight comes last.
pub fn join_on_clock(rate: Rate, spans: [Span]) -> List<Span> {
  claim every frame: Int {
    covers_daily(rate, result, frame) == covers_daily(rate, spans, frame)
  }

  claim are_apart_on_clock(rate, result)

  joined = join_at_midnight(rate, runs_of_day(rate, spans))
  prove every frame: Int {
    covers_daily(rate, joined, frame) == covers_daily(rate, spans, frame)
  } by {
    // The two agree on the first day, and each is the same on every other.
    covers_every_day_alike(rate, joined, frame)
    covers_every_day_alike(rate, spans, frame)
  }

  joined
}

proof fn covers_every_day_alike(rate: Rate, spans: [Span], frame: Int) {
  claim covers_daily(rate, spans, frame)
    == covers_daily(rate, spans, frame.floor_mod(rate.per_day()))
}

pub spec fn is_same_time(rate: Rate, frame: Int, other: Int) -> Bool {
  frame.floor_mod(rate.per_day()) == other.floor_mod(rate.per_day())
}

pub proof fn covering_daily_is_covering_once(rate: Rate, spans: [Span], frame: Int) {
  claim covers_daily(rate, spans, frame)
    == any other: Int { covers(spans, other) and is_same_time(rate, other, frame) }

  prove every span in spans {
    is_daily_in(rate, span, frame)
      == any other: Int { span.has(other) and is_same_time(rate, other, frame) }
  } by {
    a_daily_span_has_it_once(rate, span, frame)
  }
}

proof fn a_daily_span_has_it_once(rate: Rate, span: Span, frame: Int) {
  claim is_daily_in(rate, span, frame)
    == any other: Int { span.has(other) and is_same_time(rate, other, frame) }

  spec first = span.start + (frame - span.start).floor_mod(rate.per_day())
  prove is_same_time(rate, first, frame)
}
