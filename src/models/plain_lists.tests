// Compares the reports on plain lists with a slow model, which looks at each label in turn. It
// shares no code with the program.
import ../report { report_for }
import ../text_file { Mistake }
import ./rates { ModelRate }
import ./window { Entry, Length, Reel, Scene, hard_scenes, labels_around, log_text }
import ./wording { expected_gaps, expected_heading, expected_verdict, regrouped }

type Point = center | start | end

// These ranges keep every shot and handle inside the window.
type ShotStart = Int where 8 <= it <= 22
type BlendLength = Int where 0 <= it <= 5

pub data Shot { reel: Reel, first: ShotStart, length: Length, blend: BlendLength, point: Point }
pub type Shots = List<Shot> where 1 <= it.size <= 4

// How many frames of the blend into this shot come before the cut, and after it.
pub fn blend_into(shots: [Shot], at: Int) -> (Int, Int) {
  if at == 0 or at == shots.size { return (0, 0) }
  frames = shots[at].blend
  match shots[at].point {
    :center => (frames / 2, (frames + 1) / 2)
    :start => (0, frames)
    :end => (frames, 0)
  }
}

pub fn list_text(rate: ModelRate, labels: [Text], shots: [Shot]) -> Text {
  var text = "rate {rate.title}\n"
  for at, shot in shots {
    text += "e{at} {shot.reel.name} {labels[shot.first]} {labels[shot.first + shot.length]}"
    if at > 0 and shot.blend > 0 { text += " dissolve {shot.blend} {shot.point.name}" }
    text += "\n"
  }

  text
}

fn expected_report(labels: [Text], shots: [Shot], entries: [Entry]) -> Text {
  var text = "", failed = 0
  for at, shot in shots {
    own = entries.filter(entry => entry.reel == shot.reel)
    past = shot.first + shot.length
    head = shot.first - blend_into(shots, at).0
    gaps = expected_gaps(labels, own, head, shot.first, "head handle")
      + expected_gaps(labels, own, shot.first, past, "shot")
      + expected_gaps(labels, own, past, past + blend_into(shots, at + 1).1, "tail handle")
    if gaps.is_empty() { continue }
    failed += 1
    text += "{expected_heading("e{at}", at + 2, shot.reel, entries)}{gaps}\n"
  }

  text + expected_verdict(failed, shots.size)
}

fn compare_with_model(rate: ModelRate, scene: Scene, shots: [Shot], entries: [Entry]) {
  labels = labels_around(rate, scene)
  list = list_text(rate, labels, shots)
  logs = [
    log_text(rate, labels, entries.filter(entry => not entry.is_in_second_log)),
    log_text(rate, labels, entries.filter(entry => entry.is_in_second_log)),
  ]

  for at, shot in shots {
    if blend_into(shots, at).1 + blend_into(shots, at + 1).0 > shot.length {
      expect report_for(list, logs) fails Mistake { .. }
      return
    }
  }

  expected = expected_report(labels, shots, entries)
  expect report_for(list, logs) == expected
  expect report_for(list, logs, :by_reel) == regrouped(expected, labels, entries)
}

test "a plain list's report matches the model" (rate: ModelRate, shots: Shots, entries: [Entry]) {
  for scene in hard_scenes { compare_with_model(rate, scene, shots, entries) }
}

test "a plain list's report matches the model at any time of day" (
  rate: ModelRate,
  scene: Scene,
  shots: Shots,
  entries: [Entry],
) {
  compare_with_model(rate, scene, shots, entries)
}

test "a plain list's report matches the model at the end of each minute, at each rate" {
  rate = each(ModelRate.all)
  shots = [Shot { reel: :a, first: 16, length: 8, blend: 0, point: :center }]
  entries = [Entry { reel: :a, first: 17, length: 2, is_in_second_log: false }]
  for hour in 0..24 {
    for minute in 0..60 {
      compare_with_model(rate, Scene { hour, minute }, shots, entries)
    }
  }
}

test "one lost frame is found wherever it is, among entries of one frame each" {
  rate = each(ModelRate.all)
  labels = labels_around(rate, each(hard_scenes))
  lost = each(9..27)
  shots = [
    Shot { reel: :a, first: 10, length: 8, blend: 0, point: :center },
    Shot { reel: :a, first: 20, length: 6, blend: 5, point: :center },
  ]
  var entries = List<Entry>()
  for first in reverse 0..=26 {
    if first != lost {
      entries.push(Entry { reel: :a, first, length: 1, is_in_second_log: false })
    }
  }

  expect report_for(list_text(rate, labels, shots), [log_text(rate, labels, entries)])
    == expected_report(labels, shots, entries)
}
