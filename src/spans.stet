// Runs of frames on a line that doesn't wrap, and the gaps that they leave.

// Months of frames on either side of zero. A shot and its handles stay within two days of it.
type Frame = Int where -1_000_000_000 <= it <= 1_000_000_000

// The frames from `start` up to, but not including, `end`.
pub data Span { start: Frame, end: Frame } where start < end

pub fn Span.size(self) -> Int { @end - @start }

pub spec fn Span.can_move_by(self, frames: Int) -> Bool {
  -1_000_000_000 <= @start + frames and @end + frames <= 1_000_000_000
}

pub fn Span.moved_by(self, frames: Int) -> Span {
  proved require @can_move_by(frames)

  Span { start: @start + frames, end: @end + frames }
}

pub spec fn Span.has(self, frame: Int) -> Bool { @start <= frame < @end }

// Returns none if there are no frames from `start` up to `end`.
pub fn between(start: Frame, end: Frame) -> Span? {
  claim every frame: Int { holds(result, frame) == (start <= frame < end) }

  if start < end { Span { start, end } } else { none }
}

pub spec fn holds(part: Span?, frame: Int) -> Bool { part is some(span) and span.has(frame) }

pub spec fn covers(spans: [Span], frame: Int) -> Bool {
  any span in spans { span.has(frame) }
}

// The spans are in order, and no two of them overlap or touch.
pub spec fn are_apart(spans: [Span]) -> Bool {
  every i in 0..spans.size {
    every j in i + 1..spans.size { spans[i].end < spans[j].start }
  }
}

// A set of frames.
pub type Coverage { pub readonly runs: List<Span> }
  claim are_apart(@runs)

pub spec fn Coverage.has(self, frame: Int) -> Bool { covers(@runs, frame) }

// Joins spans that come in any order, and may overlap or touch.
pub fn Coverage.of(spans: [Span]) -> Coverage {
  claim every frame: Int { result.has(frame) == covers(spans, frame) }

  sorted = spans.sorted_by(span => span.start)
  var runs = List<Span>()
  for at, span in sorted {
    invariant every frame: Int { covers(runs, frame) == covers(sorted[..at], frame) }
    invariant every run in runs {
      every later in sorted[at..] { run.start <= later.start }
    }

    if runs.last() is some(last) and span.start <= last.end {
      runs[runs.size - 1] = Span { start: last.start, end: max(last.end, span.end) }
    } else {
      runs.push(span)
    }
  }

  Coverage { runs }
}

// The parts of `wanted` that aren't covered, in order.
pub fn Coverage.gaps(self, wanted: Span) -> List<Span> {
  claim every frame: Int {
    covers(result, frame) == (wanted.has(frame) and not @has(frame))
  }

  claim are_apart(result)

  var gaps = List<Span>(), next = wanted.start
  first = @runs.partition_point(run => run.end <= wanted.start)
  for at in first..@runs.size {
    invariant next == if at == first { wanted.start } else { @runs[at - 1].end }
    invariant are_apart(gaps) and every gap in gaps { gap.end < next }
    invariant every frame: Int {
      covers(gaps, frame) == (wanted.has(frame) and frame < next and not @has(frame))
    }

    run = @runs[at]
    if run.start >= wanted.end { break }
    if next < run.start { gaps.push(Span { start: next, end: run.start }) }
    next = run.end
  }

  if next < wanted.end { gaps.push(Span { start: next, end: wanted.end }) }
  gaps
}
