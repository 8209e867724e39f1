// Compares whole reports with a slow model, which ticks through labels one at a time and does no
// timecode arithmetic. It shares no code with the program.
import tasks
import ./camera_log
import ./edit_list
import ./rows
import ./speeds { Speed }

fn report_for(list_text: Str, log_texts: [Text]) -> Text {
  list = edit_list.parse(list_text).timeline()
  write(list, conform.check(list, log_texts.map(log => camera_log.parse(log))))
}

type Hour = Int where 0 <= it <= 23
type Sixtieth = Int where 0 <= it <= 59

// Each case takes place around the end of one second.
data Scene { hour: Hour, minute: Sixtieth, second: Sixtieth = 59 }

// Where labels carry or are skipped, at the end of a minute.
const hard_scenes = [
  Scene { hour: 0, minute: 0 },
  Scene { hour: 7, minute: 19 },  // into a tenth minute
  Scene { hour: 9, minute: 59 },
  Scene { hour: 23, minute: 59 },
]

const window = 40

// Consecutive labels, of which half come before the end of the scene's second.
fn labels_around(speed: Speed, scene: Scene) -> List<Text> {
  var labels = List<Text>(), hour = scene.hour, minute = scene.minute, second = scene.second
  var frame = speed.per_second - window / 2
  separator = if speed.dropped > 0 { ";" } else { ":" }
  while labels.size < window {
    if second != 0 or minute % 10 == 0 or frame >= speed.dropped {
      clock = [hour, minute, second].map(n => n.zero_pad(2)).join(":")
      labels.push("{clock}{separator}{frame.zero_pad(2)}")
    }

    frame += 1
    if frame == speed.per_second {
      frame = 0
      second += 1
    }

    if second == 60 {
      second = 0
      minute += 1
    }

    if minute == 60 {
      minute = 0
      hour += 1
    }

    if hour == 24 { hour = 0 }
  }

  labels
}

type Reel = a | b
type Point = center | start | end

// These ranges keep every shot, handle and entry inside the window.
type ShotStart = Int where 8 <= it <= 22
type EntryStart = Int where 0 <= it <= 26
type Length = Int where 1 <= it <= 12
type BlendLength = Int where 0 <= it <= 5

data Shot { reel: Reel, first: ShotStart, length: Length, blend: BlendLength, point: Point }
data Entry { reel: Reel, first: EntryStart, length: Length, is_in_second_log: Bool }

type Shots = List<Shot> where 1 <= it.size <= 4

// How many frames of the blend into this shot come before the cut, and after it.
fn blend_into(shots: [Shot], at: Int) -> (Int, Int) {
  if at == 0 or at == shots.size { return (0, 0) }
  frames = shots[at].blend
  match shots[at].point {
    :center => (frames / 2, (frames + 1) / 2)
    :start => (0, frames)
    :end => (frames, 0)
  }
}

fn list_text(speed: Speed, labels: [Text], shots: [Shot]) -> Text {
  var text = "rate {speed.title}\n"
  for at, shot in shots {
    text += "e{at} {shot.reel.name} {labels[shot.first]} {labels[shot.first + shot.length]}"
    if at > 0 and shot.blend > 0 { text += " dissolve {shot.blend} {shot.point.name}" }
    text += "\n"
  }

  text
}

fn log_text(speed: Speed, labels: [Text], entries: [Entry]) -> Text {
  "rate {speed.title}\n"
    + entries.map(e => "{e.reel.name} {labels[e.first]} {labels[e.first + e.length]}\n").join("")
}

fn expected_gaps(labels: [Text], entries: [Entry], first: Int, past: Int, part: Str) -> Text {
  var text = "", run = 0
  for at in first..=past {
    if at < past and not entries.any(e => e.first <= at < e.first + e.length) {
      run += 1
    } else if run > 0 {
      unit = if run == 1 { "frame" } else { "frames" }
      text += "  {labels[at - run]} {labels[at]}  {run} {unit} of the {part}\n"
      run = 0
    }
  }

  text
}

fn expected_report(labels: [Text], shots: [Shot], entries: [Entry]) -> Text {
  var text = "", failed = 0
  for at, shot in shots {
    own = entries.filter(entry => entry.reel == shot.reel)
    past = shot.first + shot.length
    head = shot.first - blend_into(shots, at).0
    gaps = expected_gaps(labels, own, head, shot.first, "head handle")
      + expected_gaps(labels, own, shot.first, past, "shot")
      + expected_gaps(labels, own, past, past + blend_into(shots, at + 1).1, "tail handle")
    if gaps.is_empty() { continue }
    failed += 1
    note = if own.is_empty() { ", which is in no log," } else { "" }
    text += "Edit e{at} (line {at + 2}) on reel {shot.reel.name}{note} lacks:\n{gaps}\n"
  }

  total = if shots.size == 1 { "1 edit" } else { "{shots.size} edits" }
  if failed == 0 { return "OK: no footage is missing from {total}.\n" }
  "{text}FAILED: footage is missing from {failed} of {total}.\n"
}

fn compare_with_model(speed: Speed, scene: Scene, shots: [Shot], entries: [Entry]) {
  labels = labels_around(speed, scene)
  list = list_text(speed, labels, shots)
  logs = [
    log_text(speed, labels, entries.filter(entry => not entry.is_in_second_log)),
    log_text(speed, labels, entries.filter(entry => entry.is_in_second_log)),
  ]

  for at, shot in shots {
    if blend_into(shots, at).1 + blend_into(shots, at + 1).0 > shot.length {
      expect report_for(list, logs) fails rows.Mistake { .. }
      return
    }
  }

  expect report_for(list, logs) == expected_report(labels, shots, entries)
}

test "the report matches the model" (speed: Speed, shots: Shots, entries: [Entry]) {
  for scene in hard_scenes { compare_with_model(speed, scene, shots, entries) }
}

test "it does at any time of day" (speed: Speed, scene: Scene, shots: Shots, entries: [Entry]) {
  compare_with_model(speed, scene, shots, entries)
}

test "it does at the end of each minute of the day, at each rate" {
  speed = each(Speed.all)
  shots = [Shot { reel: :a, first: 16, length: 8, blend: 0, point: :center }]
  entries = [Entry { reel: :a, first: 17, length: 2, is_in_second_log: false }]
  for hour in 0..24 {
    for minute in 0..60 {
      compare_with_model(speed, Scene { hour, minute }, shots, entries)
    }
  }
}

test "one lost frame is found wherever it is, among entries of one frame each" {
  speed = each(Speed.all)
  labels = labels_around(speed, each(hard_scenes))
  lost = each(9..27)
  shots = [
    Shot { reel: :a, first: 10, length: 8, blend: 0, point: :center },
    Shot { reel: :a, first: 20, length: 6, blend: 5, point: :center },
  ]
  var entries = List<Entry>()
  for first in reverse 0..=26 {
    if first != lost {
      entries.push(Entry { reel: :a, first, length: 1, is_in_second_log: false })
    }
  }

  expect report_for(list_text(speed, labels, shots), [log_text(speed, labels, entries)])
    == expected_report(labels, shots, entries)
}

// Changes one byte of the text, or cuts it off there.
fn damaged(text: Str, position: u16, new_byte: u8?) -> Text {
  var bytes = copy text.bytes
  at = Int(position) % bytes.size
  if new_byte is some(byte) { bytes[at] = byte } else { bytes.truncate(at) }
  bytes.utf8_lossy()
}

test "damaged input is reported on or refused" (in_list: Bool, position: u16, new_byte: u8?) {
  var list = "rate 29.97df # x\n1 A 23:59:59;00 00:01:00;02\n2 B 00:00:00;00 00:10:00;00 wipe 9 end"
  var log = "rate 29.97df\r\nA 23:00:00;00 00:00:00;00\r\nB 00:00:00;00 11:59:59;29\r\n"
  expect report_for(list, [log]) succeeds
  if in_list {
    list = damaged(list, position, new_byte)
  } else {
    log = damaged(log, position, new_byte)
  }

  _ = tasks.isolated(
    limits: tasks.Limits { cpu: :total(1s), memory: 1 << 28 },
    () => (report_for(list, [log]) catch _ { "refused" }).size,
  )
}

test "a shot and both of its handles may each last almost 12 hours" {
  list = """
    rate 60
    1 A 00:00:00:00 11:59:59:59
    2 B 00:00:00:00 11:59:59:59 dissolve 2591999 end
    3 A 12:00:00:00 23:59:59:59 dissolve 2591999 start
    """
  log = """
    rate 60
    A 00:00:00:00 11:59:59:59
    A 12:00:00:00 23:59:59:59
    B 00:00:00:00 08:00:00:00
    B 08:00:00:00 16:00:00:00
    B 16:00:00:00 23:59:59:57
    """
  expect report_for(list, [log]) == """
    Edit 2 (line 3) on reel B lacks:
      23:59:59:57 00:00:00:00  3 frames of the head handle
      23:59:59:57 23:59:59:58  1 frame of the tail handle

    FAILED: footage is missing from 1 of 3 edits.

    """
}
