// Compares whole reports with a slow model, which ticks through labels one at a time and does no
// timecode arithmetic. It shares no code with the program.
import ./camera_log
import ./cmx
import ./edit_list
import ./notation
import ./rows
import ./models/rates { ModelRate }
import ./models/window { Entry, Length, Reel, Scene, hard_scenes, labels_around, log_text }
import ./models/wording { expected_gaps, expected_heading, expected_verdict, lacking, regrouped }

// The tests of models and of damaged input import these two.
pub fn report_for(list_text: Str, log_texts: [Text], grouping: Grouping = :by_edit) -> Text {
  list = edit_list.parse(list_text).timeline()
  write(list, conform.check(list, log_texts.map(log => camera_log.parse(log))), grouping)
}

pub fn cmx_report_for(rate: Str, list_text: Str, log: Str, grouping: Grouping = :by_edit) -> Text {
  list = cmx.parse(list_text, notation.read_rate(rate))
  write(list, conform.check(list, [camera_log.parse(log)]), grouping)
}

type Point = center | start | end

// These ranges keep every shot and handle inside the window.
type ShotStart = Int where 8 <= it <= 22
type BlendLength = Int where 0 <= it <= 5

data Shot { reel: Reel, first: ShotStart, length: Length, blend: BlendLength, point: Point }
type Shots = List<Shot> where 1 <= it.size <= 4

// How many frames of the blend into this shot come before the cut, and after it.
fn blend_into(shots: [Shot], at: Int) -> (Int, Int) {
  if at == 0 or at == shots.size { return (0, 0) }
  frames = shots[at].blend
  match shots[at].point {
    :center => (frames / 2, (frames + 1) / 2)
    :start => (0, frames)
    :end => (frames, 0)
  }
}

fn list_text(rate: ModelRate, labels: [Text], shots: [Shot]) -> Text {
  var text = "rate {rate.title}\n"
  for at, shot in shots {
    text += "e{at} {shot.reel.name} {labels[shot.first]} {labels[shot.first + shot.length]}"
    if at > 0 and shot.blend > 0 { text += " dissolve {shot.blend} {shot.point.name}" }
    text += "\n"
  }

  text
}

fn expected_report(labels: [Text], shots: [Shot], entries: [Entry]) -> Text {
  var text = "", failed = 0
  for at, shot in shots {
    own = entries.filter(entry => entry.reel == shot.reel)
    past = shot.first + shot.length
    head = shot.first - blend_into(shots, at).0
    gaps = expected_gaps(labels, own, head, shot.first, "head handle")
      + expected_gaps(labels, own, shot.first, past, "shot")
      + expected_gaps(labels, own, past, past + blend_into(shots, at + 1).1, "tail handle")
    if gaps.is_empty() { continue }
    failed += 1
    text += "{expected_heading("e{at}", at + 2, shot.reel, entries)}{gaps}\n"
  }

  text + expected_verdict(failed, shots.size)
}

fn compare_with_model(rate: ModelRate, scene: Scene, shots: [Shot], entries: [Entry]) {
  labels = labels_around(rate, scene)
  list = list_text(rate, labels, shots)
  logs = [
    log_text(rate, labels, entries.filter(entry => not entry.is_in_second_log)),
    log_text(rate, labels, entries.filter(entry => entry.is_in_second_log)),
  ]

  for at, shot in shots {
    if blend_into(shots, at).1 + blend_into(shots, at + 1).0 > shot.length {
      expect report_for(list, logs) fails rows.Mistake { .. }
      return
    }
  }

  expected = expected_report(labels, shots, entries)
  expect report_for(list, logs) == expected
  expect report_for(list, logs, :by_reel) == regrouped(expected, labels, entries)
}

test "a plain list's report matches the model" (rate: ModelRate, shots: Shots, entries: [Entry]) {
  for scene in hard_scenes { compare_with_model(rate, scene, shots, entries) }
}

test "a plain list's report matches the model at any time of day" (
  rate: ModelRate,
  scene: Scene,
  shots: Shots,
  entries: [Entry],
) {
  compare_with_model(rate, scene, shots, entries)
}

test "a plain list's report matches the model at the end of each minute, at each rate" {
  rate = each(ModelRate.all)
  shots = [Shot { reel: :a, first: 16, length: 8, blend: 0, point: :center }]
  entries = [Entry { reel: :a, first: 17, length: 2, is_in_second_log: false }]
  for hour in 0..24 {
    for minute in 0..60 {
      compare_with_model(rate, Scene { hour, minute }, shots, entries)
    }
  }
}

test "one lost frame is found wherever it is, among entries of one frame each" {
  rate = each(ModelRate.all)
  labels = labels_around(rate, each(hard_scenes))
  lost = each(9..27)
  shots = [
    Shot { reel: :a, first: 10, length: 8, blend: 0, point: :center },
    Shot { reel: :a, first: 20, length: 6, blend: 5, point: :center },
  ]
  var entries = List<Entry>()
  for first in reverse 0..=26 {
    if first != lost {
      entries.push(Entry { reel: :a, first, length: 1, is_in_second_log: false })
    }
  }

  expect report_for(list_text(rate, labels, shots), [log_text(rate, labels, entries)])
    == expected_report(labels, shots, entries)
}

test "a shot and both of its handles may each last almost 12 hours" {
  list = """
    rate 60
    1 A 00:00:00:00 11:59:59:59
    2 B 00:00:00:00 11:59:59:59 dissolve 2591999 end
    3 A 12:00:00:00 23:59:59:59 dissolve 2591999 start
    """
  log = """
    rate 60
    A 00:00:00:00 11:59:59:59
    A 12:00:00:00 23:59:59:59
    B 00:00:00:00 08:00:00:00
    B 08:00:00:00 16:00:00:00
    B 16:00:00:00 23:59:59:57
    """
  expect report_for(list, [log]) == """
    Edit 2 (line 3) on reel B lacks:
      23:59:59:57 00:00:00:00  3 frames of the head handle
      23:59:59:57 23:59:59:58  1 frame of the tail handle

    FAILED: footage is missing from 1 of 3 edits.

    """
}

fn record_label(rate: ModelRate, frame: Int) -> Text {
  "01:00:{(frame / rate.per_second).zero_pad(2)}:{(frame % rate.per_second).zero_pad(2)}"
}

// A CMX blend starts on its cut, so each cut moves back to where its blend starts. A shot that
// blends out after it has blended in goes on in a line with no frames.
fn as_cmx(rate: ModelRate, labels: [Text], shots: [Shot]) -> Text {
  var text = "TITLE: THE SAME CUT\n", clock = 0
  for at, shot in shots {
    (before, after) = blend_into(shots, at)
    (next_before, next_after) = blend_into(shots, at + 1)
    first = shot.first - before
    past = shot.first + shot.length - next_before
    record_in = record_label(rate, clock)
    clock += past - first
    record_out = record_label(rate, clock)
    points = "{labels[first]} {labels[past]} {record_in} {record_out}"
    if before + after == 0 {
      text += "{at + 1} {shot.reel.name} V C {points}\n"
      continue
    }

    text += "{at} {shot.reel.name} V D {before + after} {points}\n"
    if next_before + next_after > 0 {
      empty = "{labels[past]} {labels[past]} {record_out} {record_out}"
      text += "{at + 1} {shot.reel.name} V C {empty}\n"
    }
  }

  text
}

test "the same cut lacks the same frames in either kind of list" (
  rate: ModelRate,
  drawn: Shots,
  entries: [Entry],
) {
  // Each shot is made long enough for its transitions.
  var shots: List<Shot> = copy drawn
  for at, edit shot in shots {
    shot.length = max(shot.length, blend_into(drawn, at).1 + blend_into(drawn, at + 1).0)
  }

  for scene in hard_scenes {
    labels = labels_around(rate, scene)
    log = log_text(rate, labels, entries)
    plain = report_for(list_text(rate, labels, shots), [log])
    expect lacking(cmx_report_for(rate.title, as_cmx(rate, labels, shots), log), labels)
      == lacking(plain, labels)
  }
}
