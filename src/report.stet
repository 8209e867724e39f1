// Writes the verdicts for a person to read.
import printf
import ./conform { Verdict }
import ./edit_list { Edit, EditList }
import ./notation { show_frame }
import ./spans { Span }
import ./timecode { Rate }

fn heading(item: Edit, verdict: Verdict) -> Text {
  note = if verdict.is_reel_logged { "" } else { ", which is in no log," }
  printf.replace_control_chars(
    "Edit {item.name} (line {item.line}) on reel {item.reel}{note} lacks:"
  )
}

fn gap_lines(rate: Rate, gaps: [Span], part: Str) -> Text {
  var lines = ""
  for gap in gaps {
    range = "{show_frame(rate, gap.start)} {show_frame(rate, gap.end)}"
    lines.add("  {range}  {gap.size().with_noun("frame")} of the {part}\n")
  }

  lines
}

pub fn write(list: EditList, verdicts: [Verdict]) -> Text {
  require verdicts.size == list.edits.size

  var text = ""
  for at, verdict in verdicts {
    if verdict.passes() { continue }
    text.add("{heading(list.edits[at], verdict)}\n")
    text.add(gap_lines(list.rate, verdict.head_handle, "head handle"))
    text.add(gap_lines(list.rate, verdict.shot, "shot"))
    text.add(gap_lines(list.rate, verdict.tail_handle, "tail handle"))
    text.add("\n")
  }

  failed = verdicts.count(verdict => not verdict.passes())
  total = verdicts.size.with_noun("edit")
  if failed == 0 { return "OK: no footage is missing from {total}.\n" }
  text + "FAILED: footage is missing from {failed.with_commas()} of {total}.\n"
}
