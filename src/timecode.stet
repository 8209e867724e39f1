// Timecode labels, and the frames that they name.
//
// The rest of the program works with frames, counted from midnight. A label that drop-frame skips
// has no frame, so it can't show up as a gap.

// `per_second` is how many labels a second has, and `skipped` is how many of them are left out at
// the start of each minute but the tenth. `thousandths` is the rate as it's named, times 1,000.
pub table Rate | title: Str | per_second: Int | skipped: Int | thousandths: Int {
  ntsc_24      | "23.976"   | 24              | 0            | 23_976
  whole_24     | "24"       | 24              | 0            | 24_000
  whole_25     | "25"       | 25              | 0            | 25_000
  ntsc_30      | "29.97"    | 30              | 0            | 29_970
  drop_30      | "29.97df"  | 30              | 2            | 29_970
  whole_30     | "30"       | 30              | 0            | 30_000
  whole_48     | "48"       | 48              | 0            | 48_000
  whole_50     | "50"       | 50              | 0            | 50_000
  ntsc_60      | "59.94"    | 60              | 0            | 59_940
  drop_60      | "59.94df"  | 60              | 4            | 59_940
  whole_60     | "60"       | 60              | 0            | 60_000
}

pub type Hours = Int where 0 <= it < 24
pub type Sixtieths = Int where 0 <= it < 60

// A timecode as it's written. Whether a frame has this label depends on the rate.
pub data Label { hours: Hours, minutes: Sixtieths, seconds: Sixtieths, frames: Sixtieths }

pub fn Rate.is_drop_frame(self) -> Bool { @skipped > 0 }

fn Rate.per_ten_minutes(self) -> Int { 600 * @per_second - 9 * @skipped }

pub const longest_day = 24 * 60 * 60 * 60

pub type FrameOfDay = Int where 0 <= it < longest_day

// The number of frames from one midnight to the next.
pub fn Rate.per_day(self) -> Int {
  claim 2_000_000 <= result <= longest_day

  144 * @per_ten_minutes()
}

// Counts forwards, through midnight if `end` is the earlier time of day.
pub fn Rate.frames_between(self, start: FrameOfDay, end: FrameOfDay) -> FrameOfDay {
  (end - start).floor_mod(@per_day())
}

pub fn Rate.skips(self, label: Label) -> Bool {
  label.minutes % 10 != 0 and label.seconds == 0 and label.frames < @skipped
}

pub fn Rate.has(self, label: Label) -> Bool { label.frames < @per_second and not @skips(label) }

// Counts the frames from midnight to the label.
pub fn Rate.frame_of(self, label: Label) -> Int {
  require @has(label)
  claim 0 <= result < @per_day()

  minutes = 60 * label.hours + label.minutes
  labels = (60 * minutes + label.seconds) * @per_second + label.frames
  labels - @skipped * (minutes - minutes / 10)
}

// Labels a frame, which may be on the day before or after.
pub fn Rate.label_of(self, frame: Int) -> Label {
  claim @has(result)
  claim @frame_of(result) == frame.floor_mod(@per_day())

  since_midnight = frame.floor_mod(@per_day())
  tens = since_midnight / @per_ten_minutes()
  within_ten = since_midnight % @per_ten_minutes()

  // The first minute of the ten is whole, and the other nine are short.
  short_minute = 60 * @per_second - @skipped
  minute = max(within_ten - @skipped, 0) / short_minute
  within_minute = within_ten - minute * short_minute
  Label {
    hours: tens / 6,
    minutes: tens % 6 * 10 + minute,
    seconds: within_minute / @per_second,
    frames: within_minute % @per_second,
  }
}

// The label that a camera shows after this one. It ticks like a clock, and counts no frames.
spec fn next_label(rate: Rate, label: Label) -> Label {
  if label.frames + 1 < rate.per_second and label.frames < 59 {
    return Label { ..label, frames: label.frames + 1 }
  }

  if label.seconds < 59 {
    return Label { ..label, seconds: label.seconds + 1, frames: 0 }
  }

  if label.minutes < 59 {
    minutes = label.minutes + 1
    frames = if minutes % 10 == 0 { 0 } else { rate.skipped }
    return Label { hours: label.hours, minutes, seconds: 0, frames }
  }

  Label { hours: (label.hours + 1) % 24, minutes: 0, seconds: 0, frames: 0 }
}

// One label and the next are one frame apart, even over skipped labels or midnight.
pub proof fn next_label_is_next_frame(rate: Rate, label: Label) {
  require rate.has(label)
  claim rate.has(next_label(rate, label))
  claim rate.frame_of(next_label(rate, label)) == (rate.frame_of(label) + 1) % rate.per_day()
}

// A frame is reported by the label that it was read from.
pub proof fn labels_read_back(rate: Rate, label: Label) {
  require rate.has(label)
  claim rate.label_of(rate.frame_of(label)) == label
}

// At 29.97df the labels are the spec's: thirty a second, without 00 and 01 at the start of each
// minute, except every tenth.
pub proof fn drop_frame_follows_the_spec(label: Label) {
  claim Rate.drop_30.has(label) == (label.frames < 30 and not is_skipped_by_the_spec(label))
}

spec fn is_skipped_by_the_spec(label: Label) -> Bool {
  is_tenth_minute = label.minutes is 0 | 10 | 20 | 30 | 40 | 50
  label.seconds == 0 and label.frames <= 1 and not is_tenth_minute
}
