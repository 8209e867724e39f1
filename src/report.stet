// Writes the verdicts for a person to read.
import printf
import ./conform { Verdict }
import ./edit_list { Edit, EditList }
import ./notation { show_frame, shown }
import ./spans { Span }
import ./timecode { Rate }

spec fn counted(count: Int, noun: [u8]) -> [u8] {
  decimal_with_commas(count) + " " + if count == 1 { noun } else { noun + "s" }
}

spec fn line_for(rate: Rate, gap: Span, part: [u8]) -> [u8] {
  opaque
  range = shown(rate, gap.start) + " " + shown(rate, gap.end)
  "  " + range + "  " + counted(gap.end - gap.start, "frame") + " of the " + part + "\n"
}

// A line for each of the verdict's gaps, and no others.
spec fn lines_for(rate: Rate, verdict: Verdict) -> [u8] {
  verdict.head_handle.flat_map(gap => line_for(rate, gap, "head handle"))
    + verdict.shot.flat_map(gap => line_for(rate, gap, "shot"))
    + verdict.tail_handle.flat_map(gap => line_for(rate, gap, "tail handle"))
}

spec fn summary(verdicts: [Verdict]) -> [u8] {
  failed = verdicts.count(verdict => not verdict.passes())
  total = counted(verdicts.size, "edit")
  if failed == 0 { return "OK: no footage is missing from " + total + ".\n" }
  "FAILED: footage is missing from " + decimal_with_commas(failed) + " of " + total + ".\n"
}

// A paragraph for each edit that doesn't pass, in order.
spec fn paragraphs(list: EditList, verdicts: [Verdict]) -> [u8] {
  require verdicts.size <= list.edits.size

  last = verdicts.last() else return []
  at = verdicts.size - 1
  earlier = paragraphs(list, verdicts[..at])
  if last.passes() { return earlier }
  earlier + heading(list.edits[at], last) + "\n" + lines_for(list.rate, last) + "\n"
}

fn heading(item: Edit, verdict: Verdict) -> Text {
  claim result.starts_with("E") and not result.bytes.has('\n')

  note = if verdict.is_reel_logged { "" } else { ", which is in no log," }
  printf.replace_control_chars(
    "Edit {item.name} (line {item.line}) on reel {item.reel}{note} lacks:"
  )
}

fn gap_line(rate: Rate, gap: Span, part: Str) -> Text {
  claim result == line_for(rate, gap, part)

  range = "{show_frame(rate, gap.start)} {show_frame(rate, gap.end)}"
  "  {range}  {gap.size().with_noun("frame")} of the {part}\n"
}

fn gap_lines(rate: Rate, gaps: [Span], part: Str) -> Text {
  claim result == gaps.flat_map(gap => line_for(rate, gap, part))

  var lines = ""
  for gap in gaps { lines.add(gap_line(rate, gap, part)) }

  lines
}

pub fn write(list: EditList, verdicts: [Verdict]) -> Text {
  require verdicts.size == list.edits.size
  claim result == paragraphs(list, verdicts) + summary(verdicts)
  claim result.starts_with("OK") == every verdict in verdicts { verdict.passes() }

  var text = ""
  for at, verdict in verdicts {
    invariant text == paragraphs(list, verdicts[..at])
    invariant if every done in verdicts[..at] { done.passes() } {
      text.is_empty()
    } else {
      text.starts_with("E")
    }

    if verdict.passes() { continue }
    text.add("{heading(list.edits[at], verdict)}\n")
    text.add(gap_lines(list.rate, verdict.head_handle, "head handle"))
    text.add(gap_lines(list.rate, verdict.shot, "shot"))
    text.add(gap_lines(list.rate, verdict.tail_handle, "tail handle"))
    text.add("\n")
  }

  failed = verdicts.count(verdict => not verdict.passes())
  total = verdicts.size.with_noun("edit")
  if failed == 0 { return "OK: no footage is missing from {total}.\n" }
  text + "FAILED: footage is missing from {failed.with_commas()} of {total}.\n"
}
