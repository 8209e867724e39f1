// Timecode labels, and the frames that they name.
//
// The rest of the program works with frames, counted from midnight. A label that drop-frame skips
// has no frame, so it can't show up as a gap.
part proofs/timecode

// `per_second` is how many labels a second has, and `skipped` is how many of them are left out at
// the start of each minute but the tenth. `thousandths` is the rate as it's named, times 1,000.
pub table Rate | title: Str | per_second: Int | skipped: Int | thousandths: Int {
  ntsc_24      | "23.976"   | 24              | 0            | 23_976
  whole_24     | "24"       | 24              | 0            | 24_000
  whole_25     | "25"       | 25              | 0            | 25_000
  ntsc_30      | "29.97"    | 30              | 0            | 29_970
  drop_30      | "29.97df"  | 30              | 2            | 29_970
  whole_30     | "30"       | 30              | 0            | 30_000
  whole_48     | "48"       | 48              | 0            | 48_000
  whole_50     | "50"       | 50              | 0            | 50_000
  ntsc_60      | "59.94"    | 60              | 0            | 59_940
  drop_60      | "59.94df"  | 60              | 4            | 59_940
  whole_60     | "60"       | 60              | 0            | 60_000
}

pub type Hours = Int where 0 <= it < 24
pub type Sixtieths = Int where 0 <= it < 60

// A timecode as it's written. Whether a frame has this label depends on the rate.
pub data Label { hours: Hours, minutes: Sixtieths, seconds: Sixtieths, frames: Sixtieths }

pub fn Rate.is_drop_frame(self) -> Bool { @skipped > 0 }

fn Rate.per_ten_minutes(self) -> Int { 600 * @per_second - 9 * @skipped }

pub const longest_day = 24 * 60 * 60 * 60

pub type FrameOfDay = Int where 0 <= it < longest_day

// The number of frames from one midnight to the next.
pub fn Rate.per_day(self) -> Int {
  claim 2_000_000 <= result <= longest_day

  144 * @per_ten_minutes()
}

// Counts forwards, through midnight if `end` is the earlier time of day.
pub fn Rate.frames_between(self, start: FrameOfDay, end: FrameOfDay) -> FrameOfDay {
  (end - start).floor_mod(@per_day())
}

pub fn Rate.skips(self, label: Label) -> Bool {
  label.minutes % 10 != 0 and label.seconds == 0 and label.frames < @skipped
}

pub fn Rate.has(self, label: Label) -> Bool { label.frames < @per_second and not @skips(label) }

// Counts the frames from midnight to the label.
pub fn Rate.frame_of(self, label: Label) -> Int {
  require @has(label)
  claim 0 <= result < @per_day()

  minutes = 60 * label.hours + label.minutes
  labels = (60 * minutes + label.seconds) * @per_second + label.frames
  labels - @skipped * (minutes - minutes / 10)
}

// Labels a frame, which may be on the day before or after.
pub fn Rate.label_of(self, frame: Int) -> Label {
  claim @has(result)
  claim @frame_of(result) == frame.floor_mod(@per_day())

  since_midnight = frame.floor_mod(@per_day())
  tens = since_midnight / @per_ten_minutes()
  within_ten = since_midnight % @per_ten_minutes()

  // The first minute of the ten is whole, and the other nine are short.
  short_minute = 60 * @per_second - @skipped
  minute = max(within_ten - @skipped, 0) / short_minute
  within_minute = within_ten - minute * short_minute
  Label {
    hours: tens / 6,
    minutes: tens % 6 * 10 + minute,
    seconds: within_minute / @per_second,
    frames: within_minute % @per_second,
  }
}
