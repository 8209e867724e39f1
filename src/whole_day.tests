// Compares reports with a second model, for shots, handles and entries that last for hours and may
// wrap around the day. It finds a label by counting off minutes, and shares no code with the
// program.
import ./camera_log
import ./conform
import ./edit_list
import ./report
import ./speeds { Speed }

fn dropped_in(speed: Speed, minute: Int) -> Int {
  if minute % 10 == 0 { 0 } else { speed.dropped }
}

fn frames_in(speed: Speed, minute: Int) -> Int { 60 * speed.per_second - dropped_in(speed, minute) }

fn frames_in_hour(speed: Speed) -> Int {
  var frames = 0
  for minute in 0..60 { frames += frames_in(speed, minute) }
  frames
}

// The frame is counted from a midnight, and isn't negative.
fn label_at(speed: Speed, frame: Int) -> Text {
  var minute = 0, left = frame
  while left >= frames_in(speed, minute) {
    left -= frames_in(speed, minute)
    minute += 1
  }

  left += dropped_in(speed, minute)
  clock = [minute / 60 % 24, minute % 60, left / speed.per_second].map(n => n.zero_pad(2)).join(":")
  "{clock}{if speed.dropped > 0 { ";" } else { ":" }}{(left % speed.per_second).zero_pad(2)}"
}

// Times are whole hours, give or take a frame, so that ranges often meet or just miss each other.
type Hour = Int where 0 <= it <= 23
type Hours = Int where 1 <= it <= 11
type HandleHours = Int where 0 <= it <= 5
type Nudge = Int where -1 <= it <= 1

// How many frames past the hour all of a case's times are.
type Offset = Int where 0 <= it <= 216_000

data Period { hour: Hour, start_nudge: Nudge, hours: Hours, end_nudge: Nudge }
data Frames { first: Int, past: Int }

// Every period starts on the second day, which leaves room for a head handle before it.
fn frames_of(period: Period, hour: Int, offset: Int) -> Frames {
  start = (24 + period.hour) * hour + offset
  Frames { first: start + period.start_nudge, past: start + period.hours * hour + period.end_nudge }
}

fn range_text(speed: Speed, frames: Frames) -> Text {
  "{label_at(speed, frames.first)} {label_at(speed, frames.past)}"
}

// Whether a frame was recorded can only change where an entry starts or ends.
fn gap_lines(speed: Speed, recorded: [Frames], wanted: Frames, part: Str) -> Text {
  ends = recorded.flat_map(entry => [entry.first, entry.past])
  stops = ends.filter(end => wanted.first < end < wanted.past).sorted()
  var text = "", gap_start: Int? = none
  for stop in [wanted.first] + stops + [wanted.past] {
    if stop < wanted.past and not recorded.any(entry => entry.first <= stop < entry.past) {
      gap_start = gap_start else stop
    } else if gap_start.take() is some(first) {
      count = (stop - first).with_noun("frame")
      text += "  {range_text(speed, Frames { first, past: stop })}  {count} of the {part}\n"
    }
  }

  text
}

data Case {
  speed: Speed,
  offset: Offset,
  shot: Period,
  head_hours: HandleHours,
  tail_hours: HandleHours,
  entries: List<Period>,
}

// The shot under test is on reel A, between two on reel B that have all that they need.
test "a report on hours of footage matches the model" (case: Case) {
  speed = case.speed
  hour = frames_in_hour(speed)
  shot = frames_of(case.shot, hour, case.offset)
  head = case.head_hours * hour + 1
  tail = case.tail_hours * hour + 1
  neighbor = "B 00:00:00:00 11:00:00:00"
  list = """
    rate {speed.title}
    1 {neighbor}
    2 A {range_text(speed, shot)} dissolve {head} end
    3 {neighbor} wipe {tail} start
    """
  var log = "rate {speed.title}\n{neighbor}\n", recorded = List<Frames>()
  for period in case.entries {
    entry = frames_of(period, hour, case.offset)
    log += "A {range_text(speed, entry)}\n"
    for day in -2..=2 {
      shift = day * 24 * hour
      recorded.push(Frames { first: entry.first + shift, past: entry.past + shift })
    }
  }

  gaps = gap_lines(
    speed,
    recorded,
    Frames { first: shot.first - head, past: shot.first },
    "head handle",
  )
    + gap_lines(speed, recorded, shot, "shot")
    + gap_lines(speed, recorded, Frames { first: shot.past, past: shot.past + tail }, "tail handle")
  note = if case.entries.is_empty() { ", which is in no log," } else { "" }
  expected = if gaps.is_empty() {
    "OK: no footage is missing from 3 edits.\n"
  } else {
    "Edit 2 (line 3) on reel A{note} lacks:\n{gaps}\nFAILED: footage is missing from 1 of 3 edits.\n"
  }

  edits = edit_list.parse(list).timeline()
  expect report.write(edits, conform.check(edits, [camera_log.parse(log)])) == expected
}

fn is_daily_in(ranges: [Frames], day: Int, frame: Int) -> Bool {
  ranges.any(range => (frame - range.first).floor_mod(day) < range.past - range.first)
}

// Walks round the clock from each time at which a gap starts, to the first at which it's over.
fn gaps_on_clock(wanted: [Frames], recorded: [Frames], day: Int) -> List<Frames> {
  times = (wanted + recorded).flat_map(range => [range.first % day, range.past % day]).sorted()
  var gaps = List<Frames>()
  for first in times {
    if not is_lacking(wanted, recorded, day, first) { continue }
    stops = (times + times.map(time => time + day)).filter(time => time > first)
    past = stops.first_where(time => not is_lacking(wanted, recorded, day, time))
      else return [Frames { first: 0, past: day }]

    if not is_lacking(wanted, recorded, day, first - 1) { gaps.push_unique(Frames { first, past }) }
  }

  gaps
}

fn is_lacking(wanted: [Frames], recorded: [Frames], day: Int, frame: Int) -> Bool {
  is_daily_in(wanted, day, frame) and not is_daily_in(recorded, day, frame)
}

type Shots = List<Period> where 1 <= it.size <= 8
type Entries = List<Period> where it.size <= 2

test "a report by reel on hours of footage matches the model" (
  speed: Speed,
  offset: Offset,
  shots: Shots,
  entries: Entries,
) {
  hour = frames_in_hour(speed)
  wanted = shots.map(period => frames_of(period, hour, offset))
  recorded = entries.map(period => frames_of(period, hour, offset))
  rate = "rate {speed.title}\n"
  list = rate + wanted.map(shot => "1 A {range_text(speed, shot)}\n").join("")
  log = rate + recorded.map(entry => "A {range_text(speed, entry)}\n").join("")

  gaps = gaps_on_clock(wanted, recorded, 24 * hour)
  lines =
    gaps.map(gap => "  {range_text(speed, gap)}  {(gap.past - gap.first).with_noun("frame")}\n")
  total = gaps.sum(gap => gap.past - gap.first).with_noun("frame")
  note = if entries.is_empty() { ", which is in no log," } else { "" }
  failed = wanted.count(shot => not gaps_on_clock([shot], recorded, 24 * hour).is_empty())
  count = shots.size.with_noun("edit")
  expected = if failed == 0 {
    "OK: no footage is missing from {count}.\n"
  } else {
    "Reel A{note} lacks {total}:\n{lines.join("")}\n"
      + "FAILED: footage is missing from {failed} of {count}.\n"
  }

  edits = edit_list.parse(list).timeline()
  expect report.write(edits, conform.check(edits, [camera_log.parse(log)]), :by_reel) == expected
}
