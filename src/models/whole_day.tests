// Compares reports with a second model, for shots, handles and entries that last for hours and may
// wrap around the day. It finds a label by counting off minutes, and shares no code with the
// program.
import ../camera_log
import ../conform
import ../edit_list
import ../report
import ./rates { ModelRate }

fn dropped_in(rate: ModelRate, minute: Int) -> Int {
  if minute % 10 == 0 { 0 } else { rate.dropped }
}

fn frames_in(rate: ModelRate, minute: Int) -> Int {
  60 * rate.per_second - dropped_in(rate, minute)
}

fn frames_in_hour(rate: ModelRate) -> Int {
  var frames = 0
  for minute in 0..60 { frames += frames_in(rate, minute) }
  frames
}

// The frame is counted from a midnight, and isn't negative.
fn label_at(rate: ModelRate, frame: Int) -> Text {
  var minute = 0, left = frame
  while left >= frames_in(rate, minute) {
    left -= frames_in(rate, minute)
    minute += 1
  }

  left += dropped_in(rate, minute)
  clock = [minute / 60 % 24, minute % 60, left / rate.per_second].map(n => n.zero_pad(2)).join(":")
  "{clock}{if rate.dropped > 0 { ";" } else { ":" }}{(left % rate.per_second).zero_pad(2)}"
}

// Times are whole hours, give or take a frame, so that ranges often meet or just miss each other.
type Hour = Int where 0 <= it <= 23
type Hours = Int where 1 <= it <= 11
type HandleHours = Int where 0 <= it <= 5
type Nudge = Int where -1 <= it <= 1

// How many frames past the hour all of a case's times are.
type Offset = Int where 0 <= it <= 216_000

data Period { hour: Hour, start_nudge: Nudge, hours: Hours, end_nudge: Nudge }
data Frames { first: Int, past: Int }

// Every period starts on the second day, which leaves room for a head handle before it.
fn frames_of(period: Period, hour: Int, offset: Int) -> Frames {
  start = (24 + period.hour) * hour + offset
  Frames { first: start + period.start_nudge, past: start + period.hours * hour + period.end_nudge }
}

fn range_text(rate: ModelRate, frames: Frames) -> Text {
  "{label_at(rate, frames.first)} {label_at(rate, frames.past)}"
}

// Whether a frame was recorded can only change where an entry starts or ends.
fn gap_lines(rate: ModelRate, recorded: [Frames], wanted: Frames, part: Str) -> Text {
  ends = recorded.flat_map(entry => [entry.first, entry.past])
  stops = ends.filter(end => wanted.first < end < wanted.past).sorted()
  var text = "", gap_start: Int? = none
  for stop in [wanted.first] + stops + [wanted.past] {
    if stop < wanted.past and not recorded.any(entry => entry.first <= stop < entry.past) {
      gap_start = gap_start else stop
    } else if gap_start.take() is some(first) {
      count = (stop - first).with_noun("frame")
      text += "  {range_text(rate, Frames { first, past: stop })}  {count} of the {part}\n"
    }
  }

  text
}

data Case {
  rate: ModelRate,
  offset: Offset,
  shot: Period,
  head_hours: HandleHours,
  tail_hours: HandleHours,
  entries: List<Period>,
}

// The shot under test is on reel A, between two on reel B that have all that they need.
test "a report on hours of footage matches the model" (case: Case) {
  rate = case.rate
  hour = frames_in_hour(rate)
  shot = frames_of(case.shot, hour, case.offset)
  head = case.head_hours * hour + 1
  tail = case.tail_hours * hour + 1
  neighbor = "B 00:00:00:00 11:00:00:00"
  list = """
    rate {rate.title}
    1 {neighbor}
    2 A {range_text(rate, shot)} dissolve {head} end
    3 {neighbor} wipe {tail} start
    """
  var log = "rate {rate.title}\n{neighbor}\n", recorded = List<Frames>()
  for period in case.entries {
    entry = frames_of(period, hour, case.offset)
    log += "A {range_text(rate, entry)}\n"
    for day in -2..=2 {
      shift = day * 24 * hour
      recorded.push(Frames { first: entry.first + shift, past: entry.past + shift })
    }
  }

  gaps = gap_lines(
    rate,
    recorded,
    Frames { first: shot.first - head, past: shot.first },
    "head handle",
  )
    + gap_lines(rate, recorded, shot, "shot")
    + gap_lines(rate, recorded, Frames { first: shot.past, past: shot.past + tail }, "tail handle")
  note = if case.entries.is_empty() { ", which is in no log," } else { "" }
  expected = if gaps.is_empty() {
    "OK: no footage is missing from 3 edits.\n"
  } else {
    "Edit 2 (line 3) on reel A{note} lacks:\n{gaps}\nFAILED: footage is missing from 1 of 3 edits.\n"
  }

  edits = edit_list.parse(list).timeline()
  expect report.write(edits, conform.check(edits, [camera_log.parse(log)])) == expected
}

fn is_daily_in(ranges: [Frames], day: Int, frame: Int) -> Bool {
  ranges.any(range => (frame - range.first).floor_mod(day) < range.past - range.first)
}

// Walks round the clock from each time at which a gap starts, to the first at which it's over.
fn gaps_on_clock(wanted: [Frames], recorded: [Frames], day: Int) -> List<Frames> {
  times = (wanted + recorded).flat_map(range => [range.first % day, range.past % day]).sorted()
  var gaps = List<Frames>()
  for first in times {
    if not is_lacking(wanted, recorded, day, first) { continue }
    stops = (times + times.map(time => time + day)).filter(time => time > first)
    past = stops.first_where(time => not is_lacking(wanted, recorded, day, time))
      else return [Frames { first: 0, past: day }]

    if not is_lacking(wanted, recorded, day, first - 1) { gaps.push_unique(Frames { first, past }) }
  }

  gaps
}

fn is_lacking(wanted: [Frames], recorded: [Frames], day: Int, frame: Int) -> Bool {
  is_daily_in(wanted, day, frame) and not is_daily_in(recorded, day, frame)
}

type Shots = List<Period> where 1 <= it.size <= 8
type Entries = List<Period> where it.size <= 2

test "a report by reel on hours of footage matches the model" (
  rate: ModelRate,
  offset: Offset,
  shots: Shots,
  entries: Entries,
) {
  hour = frames_in_hour(rate)
  wanted = shots.map(period => frames_of(period, hour, offset))
  recorded = entries.map(period => frames_of(period, hour, offset))
  rate_line = "rate {rate.title}\n"
  list = rate_line + wanted.map(shot => "1 A {range_text(rate, shot)}\n").join("")
  log = rate_line + recorded.map(entry => "A {range_text(rate, entry)}\n").join("")

  gaps = gaps_on_clock(wanted, recorded, 24 * hour)
  lines =
    gaps.map(gap => "  {range_text(rate, gap)}  {(gap.past - gap.first).with_noun("frame")}\n")
  total = gaps.sum(gap => gap.past - gap.first).with_noun("frame")
  note = if entries.is_empty() { ", which is in no log," } else { "" }
  failed = wanted.count(shot => not gaps_on_clock([shot], recorded, 24 * hour).is_empty())
  count = shots.size.with_noun("edit")
  expected = if failed == 0 {
    "OK: no footage is missing from {count}.\n"
  } else {
    "Reel A{note} lacks {total}:\n{lines.join("")}\n"
      + "FAILED: footage is missing from {failed} of {count}.\n"
  }

  edits = edit_list.parse(list).timeline()
  expect report.write(edits, conform.check(edits, [camera_log.parse(log)]), :by_reel) == expected
}
