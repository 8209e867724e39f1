// Spans on a clock that wraps at midnight, where the same time on any day is the same frame.
part proofs/clock_spans

import ./spans { Coverage, Span, are_apart, covers }
import ./timecode { Rate, longest_day }

// Whether a frame falls in a span that's repeated every day.
pub spec fn is_daily_in(rate: Rate, span: Span, frame: Int) -> Bool {
  (frame - span.start).floor_mod(rate.per_day()) < span.end - span.start
}

// Whether one of the spans has this frame's time of day.
pub spec fn covers_daily(rate: Rate, spans: [Span], frame: Int) -> Bool {
  any span in spans { is_daily_in(rate, span, frame) }
}

pub spec fn is_same_time(rate: Rate, frame: Int, other: Int) -> Bool {
  frame.floor_mod(rate.per_day()) == other.floor_mod(rate.per_day())
}

// The spans start on the first day, in order, and no two overlap or touch, even through midnight.
// None has a time of day twice.
pub spec fn are_apart_on_clock(rate: Rate, spans: [Span]) -> Bool {
  day = rate.per_day()
  are_apart(spans)
    and (every span in spans { 0 <= span.start < day and span.end <= span.start + day })
    and if spans.size > 1 { spans[spans.size - 1].end < spans[0].start + day }
}

spec fn are_within_a_day(rate: Rate, spans: [Span]) -> Bool {
  every span in spans { 0 <= span.start and span.end <= rate.per_day() }
}

// Moves a span by whole days, so that it starts on the first.
pub fn on_first_day(rate: Rate, span: Span) -> Span {
  proved require span.size() <= longest_day

  start = span.start.floor_mod(rate.per_day())
  Span { start, end: start + span.size() }
}

// The same times of day, in spans that stay between the first two midnights.
fn cut_at_midnight(rate: Rate, span: Span) -> List<Span> {
  claim are_within_a_day(rate, result)
  claim every frame in 0..rate.per_day() { covers(result, frame) == is_daily_in(rate, span, frame) }

  day = rate.per_day()
  if span.size() >= day { return [Span { start: 0, end: day }] }
  first = on_first_day(rate, span)
  if first.end <= day { return [first] }
  [Span { start: first.start, end: day }, Span { start: 0, end: first.end - day }]
}

// The times of day that the spans have, from one midnight to the next.
fn runs_of_day(rate: Rate, spans: [Span]) -> List<Span> {
  claim are_apart(result) and are_within_a_day(rate, result)
  claim every frame in 0..rate.per_day() {
    covers(result, frame) == covers_daily(rate, spans, frame)
  }

  var pieces = List<Span>()
  for at, span in spans {
    invariant are_within_a_day(rate, pieces)
    invariant every frame in 0..rate.per_day() {
      covers(pieces, frame) == covers_daily(rate, spans[..at], frame)
    }

    pieces.append(cut_at_midnight(rate, span))
  }

  runs = Coverage.of(pieces).runs
  prove every run in runs { covers(runs, run.start) and covers(runs, run.end - 1) }
  runs
}

// If one run ends at midnight and another starts there, they become one.
fn join_at_midnight(rate: Rate, runs: [Span]) -> List<Span> {
  proved require are_apart(runs) and are_within_a_day(rate, runs)
  claim every frame in 0..rate.per_day() {
    covers_daily(rate, result, frame) == covers(runs, frame)
  }

  claim are_apart_on_clock(rate, result)

  if runs.size < 2 { return runs }
  day = rate.per_day()
  first = runs[0]
  last = runs[runs.size - 1]
  if first.start > 0 or last.end < day { return runs }
  runs[1..runs.size - 1] + [Span { start: last.start, end: day + first.end }]
}

// Joins spans from any day that overlap or touch on the clock, and sorts them by the time at which
// they start. So one that runs through midnight comes last.
pub fn join_on_clock(rate: Rate, spans: [Span]) -> List<Span> {
  claim every frame: Int {
    covers_daily(rate, result, frame) == covers_daily(rate, spans, frame)
  }

  claim are_apart_on_clock(rate, result)

  joined = join_at_midnight(rate, runs_of_day(rate, spans))
  prove every frame: Int {
    covers_daily(rate, joined, frame) == covers_daily(rate, spans, frame)
  } by {
    // The two agree on the first day, and each is the same on every other.
    covers_every_day_alike(rate, joined, frame)
    covers_every_day_alike(rate, spans, frame)
  }

  joined
}
