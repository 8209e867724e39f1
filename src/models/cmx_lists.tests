// Compares the reports on CMX lists with a slow model, which plays each line a frame at a time. It
// shares no code with the program.
import ../report { cmx_report_for }
import ../text_file { Mistake }
import ./rates { ModelRate }
import ./window { Entry, Reel, Scene, hard_scenes, labels_around, log_text }
import ./wording { expected_gaps, expected_heading, expected_verdict, regrouped }

// These ranges keep a shot and its handle inside the window, forwards or backwards.
type SourceIn = Int where 14 <= it <= 25
type RecordLength = Int where 0 <= it <= 4
type Quarters = Int where -6 <= it <= 6
type Nudge = Int where -1 <= it <= 1

// In quarters of the labels a second or of the rate as it's named, give or take a thousandth of a
// frame a second.
data Motion { quarters: Quarters, nudge: Nudge, is_of_named_rate: Bool = false }

const normal_motion = Motion { quarters: 4, nudge: 0 }

// No reel is black.
data Take { reel: Reel?, first: SourceIn, length: RecordLength, motion: Motion? }
data Event { is_sound: Bool, outgoing: Take, blend: RecordLength, incoming: Take }

type Events = List<Event> where it.size <= 4

// An M2 line for one matches the other too, so both have one or neither does.
fn are_twins(first: Take, second: Take) -> Bool {
  first.reel == second.reel and first.first == second.first
}

// The event's lines, adjusted to what the format allows.
fn takes_of(event: Event) -> List<Take> {
  var first = event.outgoing
  if event.blend == 0 { return [Take { ..first, length: max(first.length, 1) }] }
  var second = Take { ..event.incoming, length: max(event.incoming.length, event.blend) }
  if are_twins(first, second) and (first.motion is none) != (second.motion is none) {
    (first.motion, second.motion) =
      (first.motion else normal_motion, second.motion else normal_motion)
  }

  [first, second]
}

fn named_rate(rate: ModelRate) -> Int {
  (whole, decimals) = rate.title.trim_suffix("df").cut('.')
  "{whole}{(decimals else "").pad_end(3, '0')}".to_int() else panic("a rate is a number")
}

fn speed_in_thousandths(rate: ModelRate, motion: Motion?) -> Int {
  given = motion else normal_motion
  normal = if given.is_of_named_rate { named_rate(rate) } else { 1000 * rate.per_second }
  normal * given.quarters / 4 + given.nudge
}

fn event_text(rate: ModelRate, labels: [Text], number: Int, event: Event) -> Text {
  var text = "", speed_lines = List<Text>(), record_in = 18
  for at, item in takes_of(event) {
    reel = item.reel?.name else "BL"
    kind = if at == 0 { "C" } else { "D {event.blend}" }
    source_out = if item.motion is none { item.first + item.length } else { 0 }
    points =
      [item.first, source_out, record_in, record_in + item.length].map(point => labels[point])
    text += "{number} {reel} {if event.is_sound { "AA" } else { "V" }} {kind} {points.join(" ")}\n"
    record_in += item.length
    if item.motion is not none {
      written = (F64(speed_in_thousandths(rate, item.motion)) / 1000.0).to_fixed(3)
      speed_lines.push("M2 {reel} {written} {labels[item.first]}\n")
    }
  }

  text + speed_lines.join("")
}

// Plays the take a record frame at a time, and lists the source frames that the playhead enters.
fn frames_played(rate: ModelRate, item: Take, record_frames: Int) -> List<Int> {
  step = speed_in_thousandths(rate, item.motion)
  frame_width = if "{step}".ends_with("00") { 1000 * rate.per_second } else { named_rate(rate) }
  var frames = List<Int>(), playhead = 0
  for _ in 0..record_frames {
    playhead += step.abs()
    while frames.is_empty() or frames.size * frame_width < playhead {
      frames.push(item.first + step.sign() * frames.size)
    }
  }

  frames
}

fn gaps_among(labels: [Text], entries: [Entry], frames: [Int], part: Str) -> Text {
  first = frames.min() else return ""
  expected_gaps(labels, entries, first, first + frames.size, part)
}

fn compare_cmx_with_model(rate: ModelRate, scene: Scene, events: [Event], entries: [Entry]) {
  labels = labels_around(rate, scene)
  var list = "TITLE: MODEL\n", expected = "", failed = 0
  for number, event in events {
    size_before = expected.size
    for at, item in takes_of(event) {
      if event.is_sound { continue }
      reel = item.reel else continue
      own = entries.filter(entry => entry.reel == reel)
      shot = frames_played(rate, item, item.length)
      longer = frames_played(rate, item, item.length + if at == 0 { event.blend } else { 0 })
      gaps = gaps_among(labels, own, shot, "shot")
        + gaps_among(labels, own, longer[shot.size..], "tail handle")
      if gaps.is_empty() { continue }
      line = list.count("\n") + 1 + at
      expected += "{expected_heading("{number}", line, reel, entries)}{gaps}\n"
    }

    if expected.size > size_before { failed += 1 }
    list += event_text(rate, labels, number, event)
  }

  log = log_text(rate, labels, entries)
  sound = events.count(event => event.is_sound)
  if sound == events.size {
    expect cmx_report_for(rate.title, list, log) fails Mistake { line: none, .. }
    return
  }

  expected += expected_verdict(failed, events.size - sound)
  if sound > 0 {
    expected += "Not checked: {sound.with_noun("sound event")}.\n"
  }

  expect cmx_report_for(rate.title, list, log) == expected
  expect cmx_report_for(rate.title, list, log, :by_reel) == regrouped(expected, labels, entries)
}

test "a CMX list's report matches the model" (rate: ModelRate, events: Events, entries: [Entry]) {
  for scene in hard_scenes { compare_cmx_with_model(rate, scene, events, entries) }
}
