// Writes the verdicts for a person to read.
import printf
import ./conform { Verdict }
import ./notation { show_frame, shown }
import ./shortfall { Shortfall }
import ./spans { Span, are_apart }
import ./timecode { Rate }
import ./timeline { Clip, Timeline }

// What each paragraph of the report is about.
pub type Grouping = by_edit | by_reel

spec fn counted(count: Int, noun: [u8]) -> [u8] {
  decimal_with_commas(count) + " " + if count == 1 { noun } else { noun + "s" }
}

spec fn line_for(rate: Rate, gap: Span, suffix: [u8]) -> [u8] {
  opaque
  range = shown(rate, gap.start) + " " + shown(rate, gap.end)
  "  " + range + "  " + counted(gap.end - gap.start, "frame") + suffix + "\n"
}

// A line for each of the verdict's gaps, and no others.
spec fn lines_for(rate: Rate, verdict: Verdict) -> [u8] {
  verdict.head_handle.flat_map(gap => line_for(rate, gap, " of the head handle"))
    + verdict.shot.flat_map(gap => line_for(rate, gap, " of the shot"))
    + verdict.tail_handle.flat_map(gap => line_for(rate, gap, " of the tail handle"))
}

// The edits that have a clip that doesn't pass, each by the line on which it starts.
fn failed_edits(list: Timeline, verdicts: [Verdict]) -> Set<Int> {
  require verdicts.size == list.clips.size
  claim every line: Int {
    result.has(line)
      == any at, clip in list.clips { clip.edit_line == line and not verdicts[at].passes() }
  }

  var failed = Set<Int>()
  for at, verdict in verdicts {
    if not verdict.passes() { failed.add(list.clips[at].edit_line) }
  }

  failed
}

spec fn summary(list: Timeline, failed: Int) -> [u8] {
  total = counted(list.edit_count, "edit")
  if failed == 0 { return "OK: no footage is missing from " + total + ".\n" }
  "FAILED: footage is missing from " + decimal_with_commas(failed) + " of " + total + ".\n"
}

spec fn sound_line(count: Int) -> [u8] {
  if count == 0 { return [] }
  "Not checked: " + counted(count, "sound event") + ".\n"
}

// A paragraph for each clip that doesn't pass, in order.
spec fn paragraphs(list: Timeline, verdicts: [Verdict]) -> [u8] {
  require verdicts.size <= list.clips.size

  last = verdicts.last() else return []
  at = verdicts.size - 1
  earlier = paragraphs(list, verdicts[..at])
  if last.passes() { return earlier }
  earlier + heading(list.clips[at], last) + "\n" + lines_for(list.rate, last) + "\n"
}

spec fn heading_for(short: Shortfall) -> [u8] {
  note: [u8] = if short.is_reel_logged { "" } else { ", which is in no log," }
  total = counted(short.gaps.sum(gap => gap.end - gap.start), "frame")
  "Reel " + printf.replace_control_chars(short.reel) + note + " lacks " + total + ":\n"
}

// A paragraph for each shortfall, in order, with a line for each of its gaps.
spec fn paragraphs_by_reel(rate: Rate, shortfalls: [Shortfall]) -> [u8] {
  last = shortfalls.last() else return []
  earlier = paragraphs_by_reel(rate, shortfalls[..shortfalls.size - 1])
  earlier + heading_for(last) + last.gaps.flat_map(gap => line_for(rate, gap, "")) + "\n"
}

fn log_note(is_reel_logged: Bool) -> Str {
  if is_reel_logged { "" } else { ", which is in no log," }
}

fn heading(clip: Clip, verdict: Verdict) -> Text {
  claim result.starts_with("E") and not result.bytes.has('\n')

  note = log_note(verdict.is_reel_logged)
  printf.replace_control_chars(
    "Edit {clip.name} (line {clip.line}) on reel {clip.reel}{note} lacks:"
  )
}

fn gap_line(rate: Rate, gap: Span, suffix: Str) -> Text {
  claim result == line_for(rate, gap, suffix)

  range = "{show_frame(rate, gap.start)} {show_frame(rate, gap.end)}"
  "  {range}  {gap.size().with_noun("frame")}{suffix}\n"
}

fn gap_lines(rate: Rate, gaps: [Span], suffix: Str) -> Text {
  claim result == gaps.flat_map(gap => line_for(rate, gap, suffix))

  var lines = ""
  for gap in gaps { lines.add(gap_line(rate, gap, suffix)) }

  lines
}

fn edit_paragraphs(list: Timeline, verdicts: [Verdict]) -> Text {
  require verdicts.size == list.clips.size
  claim result == paragraphs(list, verdicts)
  claim if every verdict in verdicts { verdict.passes() } {
    result.is_empty()
  } else {
    result.starts_with("E")
  }

  var text = ""
  for at, verdict in verdicts {
    invariant text == paragraphs(list, verdicts[..at])

    if verdict.passes() { continue }
    text.add("{heading(list.clips[at], verdict)}\n")
    text.add(gap_lines(list.rate, verdict.head_handle, " of the head handle"))
    text.add(gap_lines(list.rate, verdict.shot, " of the shot"))
    text.add(gap_lines(list.rate, verdict.tail_handle, " of the tail handle"))
    text.add("\n")
  }

  text
}

fn reel_heading(short: Shortfall) -> Text {
  proved require are_apart(short.gaps)
  claim result == heading_for(short)

  reel = printf.replace_control_chars(short.reel)
  "Reel {reel}{log_note(short.is_reel_logged)} lacks {short.frame_count().with_noun("frame")}:\n"
}

fn reel_paragraphs(rate: Rate, shortfalls: [Shortfall]) -> Text {
  proved require every short in shortfalls { are_apart(short.gaps) }
  claim result == paragraphs_by_reel(rate, shortfalls)
  claim if shortfalls.is_empty() { result.is_empty() } else { result.starts_with("R") }

  var text = ""
  for short in shortfalls {
    text.add(reel_heading(short))
    text.add(gap_lines(rate, short.gaps, ""))
    text.add("\n")
  }

  text
}

pub fn write(list: Timeline, verdicts: [Verdict], grouping: Grouping = :by_edit) -> Text {
  require verdicts.size == list.clips.size

  // The grouping chooses the paragraphs, and has no say in the lines after them.
  claim result
    == (match grouping {
      :by_edit => paragraphs(list, verdicts)
      :by_reel => paragraphs_by_reel(list.rate, shortfall.by_reel(list, verdicts))
    })
      + summary(list, failed_edits(list, verdicts).size)
      + sound_line(list.sound_event_count)
  claim result.starts_with("OK") == every verdict in verdicts { verdict.passes() }

  var text = match grouping {
    :by_edit => edit_paragraphs(list, verdicts)
    :by_reel => reel_paragraphs(list.rate, shortfall.by_reel(list, verdicts))
  }

  failed = failed_edits(list, verdicts).size
  total = list.edit_count.with_noun("edit")
  if failed == 0 {
    text.add("OK: no footage is missing from {total}.\n")
  } else {
    text.add("FAILED: footage is missing from {failed.with_commas()} of {total}.\n")
  }

  if list.sound_event_count > 0 {
    text.add("Not checked: {list.sound_event_count.with_noun("sound event")}.\n")
  }

  text
}
