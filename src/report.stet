// Writes the verdicts for a person to read.
import printf
import ./conform { Verdict }
import ./notation { show_frame, shown }
import ./spans { Span }
import ./timecode { Rate }
import ./timeline { Clip, Timeline }

spec fn counted(count: Int, noun: [u8]) -> [u8] {
  decimal_with_commas(count) + " " + if count == 1 { noun } else { noun + "s" }
}

spec fn line_for(rate: Rate, gap: Span, part: [u8]) -> [u8] {
  opaque
  range = shown(rate, gap.start) + " " + shown(rate, gap.end)
  "  " + range + "  " + counted(gap.end - gap.start, "frame") + " of the " + part + "\n"
}

// A line for each of the verdict's gaps, and no others.
spec fn lines_for(rate: Rate, verdict: Verdict) -> [u8] {
  verdict.head_handle.flat_map(gap => line_for(rate, gap, "head handle"))
    + verdict.shot.flat_map(gap => line_for(rate, gap, "shot"))
    + verdict.tail_handle.flat_map(gap => line_for(rate, gap, "tail handle"))
}

// The edits that have a clip that doesn't pass, each by the line on which it starts.
fn failed_edits(list: Timeline, verdicts: [Verdict]) -> Set<Int> {
  require verdicts.size == list.clips.size
  claim every line: Int {
    result.has(line)
      == any at, clip in list.clips { clip.edit_line == line and not verdicts[at].passes() }
  }

  var failed = Set<Int>()
  for at, verdict in verdicts {
    if not verdict.passes() { failed.add(list.clips[at].edit_line) }
  }

  failed
}

spec fn summary(list: Timeline, failed: Int) -> [u8] {
  total = counted(list.edit_count, "edit")
  if failed == 0 { return "OK: no footage is missing from " + total + ".\n" }
  "FAILED: footage is missing from " + decimal_with_commas(failed) + " of " + total + ".\n"
}

spec fn sound_line(count: Int) -> [u8] {
  if count == 0 { return [] }
  "Not checked: " + counted(count, "sound event") + ".\n"
}

// A paragraph for each clip that doesn't pass, in order.
spec fn paragraphs(list: Timeline, verdicts: [Verdict]) -> [u8] {
  require verdicts.size <= list.clips.size

  last = verdicts.last() else return []
  at = verdicts.size - 1
  earlier = paragraphs(list, verdicts[..at])
  if last.passes() { return earlier }
  earlier + heading(list.clips[at], last) + "\n" + lines_for(list.rate, last) + "\n"
}

fn heading(clip: Clip, verdict: Verdict) -> Text {
  claim result.starts_with("E") and not result.bytes.has('\n')

  note = if verdict.is_reel_logged { "" } else { ", which is in no log," }
  printf.replace_control_chars(
    "Edit {clip.name} (line {clip.line}) on reel {clip.reel}{note} lacks:"
  )
}

fn gap_line(rate: Rate, gap: Span, part: Str) -> Text {
  claim result == line_for(rate, gap, part)

  range = "{show_frame(rate, gap.start)} {show_frame(rate, gap.end)}"
  "  {range}  {gap.size().with_noun("frame")} of the {part}\n"
}

fn gap_lines(rate: Rate, gaps: [Span], part: Str) -> Text {
  claim result == gaps.flat_map(gap => line_for(rate, gap, part))

  var lines = ""
  for gap in gaps { lines.add(gap_line(rate, gap, part)) }

  lines
}

pub fn write(list: Timeline, verdicts: [Verdict]) -> Text {
  require verdicts.size == list.clips.size
  claim result
    == paragraphs(list, verdicts)
      + summary(list, failed_edits(list, verdicts).size)
      + sound_line(list.sound_event_count)
  claim result.starts_with("OK") == every verdict in verdicts { verdict.passes() }

  var text = ""
  for at, verdict in verdicts {
    invariant text == paragraphs(list, verdicts[..at])
    invariant if every done in verdicts[..at] { done.passes() } {
      text.is_empty()
    } else {
      text.starts_with("E")
    }

    if verdict.passes() { continue }
    text.add("{heading(list.clips[at], verdict)}\n")
    text.add(gap_lines(list.rate, verdict.head_handle, "head handle"))
    text.add(gap_lines(list.rate, verdict.shot, "shot"))
    text.add(gap_lines(list.rate, verdict.tail_handle, "tail handle"))
    text.add("\n")
  }

  failed = failed_edits(list, verdicts).size
  total = list.edit_count.with_noun("edit")
  if failed == 0 {
    text.add("OK: no footage is missing from {total}.\n")
  } else {
    text.add("FAILED: footage is missing from {failed.with_commas()} of {total}.\n")
  }

  if list.sound_event_count > 0 {
    text.add("Not checked: {list.sound_event_count.with_noun("sound event")}.\n")
  }

  text
}
