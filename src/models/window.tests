// The world of the plain and CMX models, which is a window of 40 labels, and two reels that are
// logged inside it. It ticks through labels one at a time and does no timecode arithmetic.
import ./rates { ModelRate }

type Hour = Int where 0 <= it <= 23
type Sixtieth = Int where 0 <= it <= 59

// Each case takes place around the end of one second.
pub data Scene { hour: Hour, minute: Sixtieth, second: Sixtieth = 59 }

// Where labels carry or are skipped, at the end of a minute.
pub const hard_scenes = [
  Scene { hour: 0, minute: 0 },
  Scene { hour: 7, minute: 19 },  // into a tenth minute
  Scene { hour: 9, minute: 59 },
  Scene { hour: 23, minute: 59 },
]

const window = 40

// Consecutive labels, of which half come before the end of the scene's second.
pub fn labels_around(rate: ModelRate, scene: Scene) -> List<Text> {
  var labels = List<Text>(), hour = scene.hour, minute = scene.minute, second = scene.second
  var frame = rate.per_second - window / 2
  separator = if rate.dropped > 0 { ";" } else { ":" }
  while labels.size < window {
    if second != 0 or minute % 10 == 0 or frame >= rate.dropped {
      clock = [hour, minute, second].map(n => n.zero_pad(2)).join(":")
      labels.push("{clock}{separator}{frame.zero_pad(2)}")
    }

    frame += 1
    if frame == rate.per_second {
      frame = 0
      second += 1
    }

    if second == 60 {
      second = 0
      minute += 1
    }

    if minute == 60 {
      minute = 0
      hour += 1
    }

    if hour == 24 { hour = 0 }
  }

  labels
}

pub type Reel = a | b

// These ranges keep every entry inside the window.
type EntryStart = Int where 0 <= it <= 26
pub type Length = Int where 1 <= it <= 12

pub data Entry { reel: Reel, first: EntryStart, length: Length, is_in_second_log: Bool }

pub fn log_text(rate: ModelRate, labels: [Text], entries: [Entry]) -> Text {
  "rate {rate.title}\n"
    + entries.map(e => "{e.reel.name} {labels[e.first]} {labels[e.first + e.length]}\n").join("")
}
