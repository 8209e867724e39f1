// Compares whole reports with a slow model, which ticks through labels one at a time and does no
// timecode arithmetic. It shares no code with the program.
import tasks
import ./camera_log
import ./cmx
import ./edit_list
import ./notation
import ./rows
import ./models/rates { ModelRate }
import ./models/window { Entry, Length, Reel, Scene, hard_scenes, labels_around, log_text }
import ./models/wording { expected_gaps, expected_heading, expected_verdict, lacking, regrouped }

fn report_for(list_text: Str, log_texts: [Text], grouping: Grouping = :by_edit) -> Text {
  list = edit_list.parse(list_text).timeline()
  write(list, conform.check(list, log_texts.map(log => camera_log.parse(log))), grouping)
}

type Point = center | start | end

// These ranges keep every shot and handle inside the window.
type ShotStart = Int where 8 <= it <= 22
type BlendLength = Int where 0 <= it <= 5

data Shot { reel: Reel, first: ShotStart, length: Length, blend: BlendLength, point: Point }
type Shots = List<Shot> where 1 <= it.size <= 4

// How many frames of the blend into this shot come before the cut, and after it.
fn blend_into(shots: [Shot], at: Int) -> (Int, Int) {
  if at == 0 or at == shots.size { return (0, 0) }
  frames = shots[at].blend
  match shots[at].point {
    :center => (frames / 2, (frames + 1) / 2)
    :start => (0, frames)
    :end => (frames, 0)
  }
}

fn list_text(rate: ModelRate, labels: [Text], shots: [Shot]) -> Text {
  var text = "rate {rate.title}\n"
  for at, shot in shots {
    text += "e{at} {shot.reel.name} {labels[shot.first]} {labels[shot.first + shot.length]}"
    if at > 0 and shot.blend > 0 { text += " dissolve {shot.blend} {shot.point.name}" }
    text += "\n"
  }

  text
}

fn expected_report(labels: [Text], shots: [Shot], entries: [Entry]) -> Text {
  var text = "", failed = 0
  for at, shot in shots {
    own = entries.filter(entry => entry.reel == shot.reel)
    past = shot.first + shot.length
    head = shot.first - blend_into(shots, at).0
    gaps = expected_gaps(labels, own, head, shot.first, "head handle")
      + expected_gaps(labels, own, shot.first, past, "shot")
      + expected_gaps(labels, own, past, past + blend_into(shots, at + 1).1, "tail handle")
    if gaps.is_empty() { continue }
    failed += 1
    text += "{expected_heading("e{at}", at + 2, shot.reel, entries)}{gaps}\n"
  }

  text + expected_verdict(failed, shots.size)
}

fn compare_with_model(rate: ModelRate, scene: Scene, shots: [Shot], entries: [Entry]) {
  labels = labels_around(rate, scene)
  list = list_text(rate, labels, shots)
  logs = [
    log_text(rate, labels, entries.filter(entry => not entry.is_in_second_log)),
    log_text(rate, labels, entries.filter(entry => entry.is_in_second_log)),
  ]

  for at, shot in shots {
    if blend_into(shots, at).1 + blend_into(shots, at + 1).0 > shot.length {
      expect report_for(list, logs) fails rows.Mistake { .. }
      return
    }
  }

  expected = expected_report(labels, shots, entries)
  expect report_for(list, logs) == expected
  expect report_for(list, logs, :by_reel) == regrouped(expected, labels, entries)
}

test "a plain list's report matches the model" (rate: ModelRate, shots: Shots, entries: [Entry]) {
  for scene in hard_scenes { compare_with_model(rate, scene, shots, entries) }
}

test "a plain list's report matches the model at any time of day" (
  rate: ModelRate,
  scene: Scene,
  shots: Shots,
  entries: [Entry],
) {
  compare_with_model(rate, scene, shots, entries)
}

test "a plain list's report matches the model at the end of each minute, at each rate" {
  rate = each(ModelRate.all)
  shots = [Shot { reel: :a, first: 16, length: 8, blend: 0, point: :center }]
  entries = [Entry { reel: :a, first: 17, length: 2, is_in_second_log: false }]
  for hour in 0..24 {
    for minute in 0..60 {
      compare_with_model(rate, Scene { hour, minute }, shots, entries)
    }
  }
}

test "one lost frame is found wherever it is, among entries of one frame each" {
  rate = each(ModelRate.all)
  labels = labels_around(rate, each(hard_scenes))
  lost = each(9..27)
  shots = [
    Shot { reel: :a, first: 10, length: 8, blend: 0, point: :center },
    Shot { reel: :a, first: 20, length: 6, blend: 5, point: :center },
  ]
  var entries = List<Entry>()
  for first in reverse 0..=26 {
    if first != lost {
      entries.push(Entry { reel: :a, first, length: 1, is_in_second_log: false })
    }
  }

  expect report_for(list_text(rate, labels, shots), [log_text(rate, labels, entries)])
    == expected_report(labels, shots, entries)
}

// Changes one byte of the text, or cuts it off there.
fn damaged(text: Str, position: u16, new_byte: u8?) -> Text {
  var bytes = copy text.bytes
  at = Int(position) % bytes.size
  if new_byte is some(byte) { bytes[at] = byte } else { bytes.truncate(at) }
  bytes.utf8_lossy()
}

test "a damaged plain list or log is reported on or refused" (
  in_list: Bool,
  position: u16,
  new_byte: u8?,
) {
  var list = "rate 29.97df # x\n1 A 23:59:59;00 00:01:00;02\n2 B 00:00:00;00 00:10:00;00 wipe 9 end"
  var log = "rate 29.97df\r\nA 23:00:00;00 00:00:00;00\r\nB 00:00:00;00 11:59:59;29\r\n"
  expect report_for(list, [log]) succeeds
  if in_list {
    list = damaged(list, position, new_byte)
  } else {
    log = damaged(log, position, new_byte)
  }

  _ = tasks.isolated(
    limits: tasks.Limits { cpu: :total(1s), memory: 1 << 28 },
    () => (report_for(list, [log]) catch _ { "refused" }).size,
  )
}

test "a shot and both of its handles may each last almost 12 hours" {
  list = """
    rate 60
    1 A 00:00:00:00 11:59:59:59
    2 B 00:00:00:00 11:59:59:59 dissolve 2591999 end
    3 A 12:00:00:00 23:59:59:59 dissolve 2591999 start
    """
  log = """
    rate 60
    A 00:00:00:00 11:59:59:59
    A 12:00:00:00 23:59:59:59
    B 00:00:00:00 08:00:00:00
    B 08:00:00:00 16:00:00:00
    B 16:00:00:00 23:59:59:57
    """
  expect report_for(list, [log]) == """
    Edit 2 (line 3) on reel B lacks:
      23:59:59:57 00:00:00:00  3 frames of the head handle
      23:59:59:57 23:59:59:58  1 frame of the tail handle

    FAILED: footage is missing from 1 of 3 edits.

    """
}

fn cmx_report_for(
  rate: ModelRate,
  list_text: Str,
  log: Str,
  grouping: Grouping = :by_edit,
) -> Text {
  list = cmx.parse(list_text, notation.read_rate(rate.title))
  write(list, conform.check(list, [camera_log.parse(log)]), grouping)
}

// These ranges keep a shot and its handle inside the window, forwards or backwards.
type SourceIn = Int where 14 <= it <= 25
type RecordLength = Int where 0 <= it <= 4
type Quarters = Int where -6 <= it <= 6
type Nudge = Int where -1 <= it <= 1

// In quarters of the labels a second or of the rate as it's named, give or take a thousandth of a
// frame a second.
data Motion { quarters: Quarters, nudge: Nudge, is_of_named_rate: Bool = false }

const normal_motion = Motion { quarters: 4, nudge: 0 }

// No reel is black.
data Take { reel: Reel?, first: SourceIn, length: RecordLength, motion: Motion? }
data Event { is_sound: Bool, outgoing: Take, blend: RecordLength, incoming: Take }

type Events = List<Event> where it.size <= 4

// The event's lines, adjusted to what the format allows.
fn takes_of(event: Event) -> List<Take> {
  var first = event.outgoing
  if event.blend == 0 { return [Take { ..first, length: max(first.length, 1) }] }
  var second = Take { ..event.incoming, length: max(event.incoming.length, event.blend) }
  if are_twins(first, second) and (first.motion is none) != (second.motion is none) {
    (first.motion, second.motion) =
      (first.motion else normal_motion, second.motion else normal_motion)
  }

  [first, second]
}

// An M2 line for one matches the other too, so both have one or neither does.
fn are_twins(first: Take, second: Take) -> Bool {
  first.reel == second.reel and first.first == second.first
}

fn named_rate(rate: ModelRate) -> Int {
  (whole, decimals) = rate.title.trim_suffix("df").cut('.')
  "{whole}{(decimals else "").pad_end(3, '0')}".to_int() else panic("a rate is a number")
}

fn speed_in_thousandths(rate: ModelRate, motion: Motion?) -> Int {
  given = motion else normal_motion
  normal = if given.is_of_named_rate { named_rate(rate) } else { 1000 * rate.per_second }
  normal * given.quarters / 4 + given.nudge
}

fn event_text(rate: ModelRate, labels: [Text], number: Int, event: Event) -> Text {
  var text = "", speed_lines = List<Text>(), record_in = 18
  for at, item in takes_of(event) {
    reel = item.reel?.name else "BL"
    kind = if at == 0 { "C" } else { "D {event.blend}" }
    source_out = if item.motion is none { item.first + item.length } else { 0 }
    points =
      [item.first, source_out, record_in, record_in + item.length].map(point => labels[point])
    text += "{number} {reel} {if event.is_sound { "AA" } else { "V" }} {kind} {points.join(" ")}\n"
    record_in += item.length
    if item.motion is not none {
      written = (F64(speed_in_thousandths(rate, item.motion)) / 1000.0).to_fixed(3)
      speed_lines.push("M2 {reel} {written} {labels[item.first]}\n")
    }
  }

  text + speed_lines.join("")
}

// Plays the take a record frame at a time, and lists the source frames that the playhead enters.
fn frames_played(rate: ModelRate, item: Take, record_frames: Int) -> List<Int> {
  step = speed_in_thousandths(rate, item.motion)
  frame_width = if "{step}".ends_with("00") { 1000 * rate.per_second } else { named_rate(rate) }
  var frames = List<Int>(), playhead = 0
  for _ in 0..record_frames {
    playhead += step.abs()
    while frames.is_empty() or frames.size * frame_width < playhead {
      frames.push(item.first + step.sign() * frames.size)
    }
  }

  frames
}

fn gaps_among(labels: [Text], entries: [Entry], frames: [Int], part: Str) -> Text {
  first = frames.min() else return ""
  expected_gaps(labels, entries, first, first + frames.size, part)
}

fn compare_cmx_with_model(rate: ModelRate, scene: Scene, events: [Event], entries: [Entry]) {
  labels = labels_around(rate, scene)
  var list = "TITLE: MODEL\n", expected = "", failed = 0
  for number, event in events {
    size_before = expected.size
    for at, item in takes_of(event) {
      if event.is_sound { continue }
      reel = item.reel else continue
      own = entries.filter(entry => entry.reel == reel)
      shot = frames_played(rate, item, item.length)
      longer = frames_played(rate, item, item.length + if at == 0 { event.blend } else { 0 })
      gaps = gaps_among(labels, own, shot, "shot")
        + gaps_among(labels, own, longer[shot.size..], "tail handle")
      if gaps.is_empty() { continue }
      line = list.count("\n") + 1 + at
      expected += "{expected_heading("{number}", line, reel, entries)}{gaps}\n"
    }

    if expected.size > size_before { failed += 1 }
    list += event_text(rate, labels, number, event)
  }

  log = log_text(rate, labels, entries)
  sound = events.count(event => event.is_sound)
  if sound == events.size {
    expect cmx_report_for(rate, list, log) fails rows.Mistake { line: none, .. }
    return
  }

  expected += expected_verdict(failed, events.size - sound)
  if sound > 0 {
    expected += "Not checked: {sound.with_noun("sound event")}.\n"
  }

  expect cmx_report_for(rate, list, log) == expected
  expect cmx_report_for(rate, list, log, :by_reel) == regrouped(expected, labels, entries)
}

test "a CMX list's report matches the model" (rate: ModelRate, events: Events, entries: [Entry]) {
  for scene in hard_scenes { compare_cmx_with_model(rate, scene, events, entries) }
}

fn record_label(rate: ModelRate, frame: Int) -> Text {
  "01:00:{(frame / rate.per_second).zero_pad(2)}:{(frame % rate.per_second).zero_pad(2)}"
}

// A CMX blend starts on its cut, so each cut moves back to where its blend starts. A shot that
// blends out after it has blended in goes on in a line with no frames.
fn as_cmx(rate: ModelRate, labels: [Text], shots: [Shot]) -> Text {
  var text = "TITLE: THE SAME CUT\n", clock = 0
  for at, shot in shots {
    (before, after) = blend_into(shots, at)
    (next_before, next_after) = blend_into(shots, at + 1)
    first = shot.first - before
    past = shot.first + shot.length - next_before
    record_in = record_label(rate, clock)
    clock += past - first
    record_out = record_label(rate, clock)
    points = "{labels[first]} {labels[past]} {record_in} {record_out}"
    if before + after == 0 {
      text += "{at + 1} {shot.reel.name} V C {points}\n"
      continue
    }

    text += "{at} {shot.reel.name} V D {before + after} {points}\n"
    if next_before + next_after > 0 {
      empty = "{labels[past]} {labels[past]} {record_out} {record_out}"
      text += "{at + 1} {shot.reel.name} V C {empty}\n"
    }
  }

  text
}

test "the same cut lacks the same frames in either kind of list" (
  rate: ModelRate,
  drawn: Shots,
  entries: [Entry],
) {
  // Each shot is made long enough for its transitions.
  var shots: List<Shot> = copy drawn
  for at, edit shot in shots {
    shot.length = max(shot.length, blend_into(drawn, at).1 + blend_into(drawn, at + 1).0)
  }

  for scene in hard_scenes {
    labels = labels_around(rate, scene)
    log = log_text(rate, labels, entries)
    plain = report_for(list_text(rate, labels, shots), [log])
    expect lacking(cmx_report_for(rate, as_cmx(rate, labels, shots), log), labels)
      == lacking(plain, labels)
  }
}

test "a damaged CMX list is reported on or refused" (position: u16, new_byte: u8?) {
  list = """
    TITLE: X
    FCM: DROP FRAME
    1 A V C 00;00;00;00 00:00:00;00 23:59:59;00 00:01:00;02
    1 B V W001 999 00:00:00;00 00:09:00;04 00:01:00;02 00:10:00;04
    M2 A -9999.999 00:00:00;00
    """
  log = "rate 29.97df\nA 23:00:00;00 00:00:00;00"
  expect cmx_report_for(:drop, list, log) succeeds
  _ = cmx_report_for(:drop, damaged(list, position, new_byte), log) catch _ { "refused" }
}
