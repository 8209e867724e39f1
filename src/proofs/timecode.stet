// That the frames are counted as a camera's labels tick, and as SPEC.md says of drop-frame.
part of timecode

// The label that a camera shows after this one. It ticks like a clock, and counts no frames.
spec fn next_label(rate: Rate, label: Label) -> Label {
  if label.frames + 1 < rate.per_second and label.frames < 59 {
    return Label { ..label, frames: label.frames + 1 }
  }

  if label.seconds < 59 {
    return Label { ..label, seconds: label.seconds + 1, frames: 0 }
  }

  if label.minutes < 59 {
    minutes = label.minutes + 1
    frames = if minutes % 10 == 0 { 0 } else { rate.skipped }
    return Label { hours: label.hours, minutes, seconds: 0, frames }
  }

  Label { hours: (label.hours + 1) % 24, minutes: 0, seconds: 0, frames: 0 }
}

// One label and the next are one frame apart, even over skipped labels or midnight.
pub proof fn next_label_is_next_frame(rate: Rate, label: Label) {
  require rate.has(label)
  claim rate.has(next_label(rate, label))
  claim rate.frame_of(next_label(rate, label)) == (rate.frame_of(label) + 1) % rate.per_day()
}

// A frame is reported by the label that it was read from.
pub proof fn labels_read_back(rate: Rate, label: Label) {
  require rate.has(label)
  claim rate.label_of(rate.frame_of(label)) == label
}

spec fn is_skipped_by_the_spec(label: Label) -> Bool {
  is_tenth_minute = label.minutes is 0 | 10 | 20 | 30 | 40 | 50
  label.seconds == 0 and label.frames <= 1 and not is_tenth_minute
}

// At 29.97df the labels are the spec's: thirty a second, without 00 and 01 at the start of each
// minute, except every tenth.
pub proof fn drop_frame_follows_the_spec(label: Label) {
  claim Rate.drop_30.has(label) == (label.frames < 30 and not is_skipped_by_the_spec(label))
}
