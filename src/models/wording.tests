// How the plain and CMX models write a report, and read one back. It shares no code with the
// program.
import ./window { Entry, Reel }

fn shown_reel(reel: Reel, entries: [Entry]) -> Text {
  is_logged = entries.any(entry => entry.reel == reel)
  "{reel.name}{if is_logged { "" } else { ", which is in no log," }}"
}

pub fn expected_heading(name: Str, line: Int, reel: Reel, entries: [Entry]) -> Text {
  "Edit {name} (line {line}) on reel {shown_reel(reel, entries)} lacks:\n"
}

pub fn expected_gaps(labels: [Text], entries: [Entry], first: Int, past: Int, part: Str) -> Text {
  var text = "", run = 0
  for at in first..=past {
    if at < past and not entries.any(e => e.first <= at < e.first + e.length) {
      run += 1
    } else if run > 0 {
      unit = if run == 1 { "frame" } else { "frames" }
      text += "  {labels[at - run]} {labels[at]}  {run} {unit} of the {part}\n"
      run = 0
    }
  }

  text
}

pub fn expected_verdict(failed: Int, edit_count: Int) -> Text {
  total = if edit_count == 1 { "1 edit" } else { "{edit_count} edits" }
  if failed == 0 { return "OK: no footage is missing from {total}.\n" }
  "FAILED: footage is missing from {failed} of {total}.\n"
}

// Each frame that a report lists, with its reel.
pub fn lacking(report: Str, labels: [Text]) -> Set<Text> {
  var frames = Set<Text>(), reel = ""
  for line in report.lines() {
    words = line.words().list()
    if line.starts_with("Edit") { reel = words[6].trim_suffix(",") }
    if not line.starts_with(" ") { continue }
    [first, past] = words[..2].filter_map(word => labels.find_where(label => label == word))
      else panic("a gap is outside the window")

    for label in labels[first..past] { frames.add("{reel} {label}") }
  }

  frames
}

// Sorts and joins the ranges of a report by edit, a label at a time, and keeps its last lines.
pub fn regrouped(by_edit: Str, labels: [Text], entries: [Entry]) -> Text {
  lacked = lacking(by_edit, labels)
  var text = ""
  for reel in Reel.all {
    var lines = List<Text>(), run = 0, total = 0
    for at, label in labels {
      if lacked.has("{reel.name} {label}") {
        run += 1
        total += 1
      } else if run > 0 {
        lines.push("  {labels[at - run]} {label}  {run.with_noun("frame")}\n")
        run = 0
      }
    }

    if total == 0 { continue }
    text += "Reel {shown_reel(reel, entries)} lacks {total.with_noun("frame")}:\n"
    text += "{lines.sorted().join("")}\n"
  }

  text + (by_edit.split_text("\n\n").last() else panic("a split has a part"))
}
