// Converts the plain model's cuts to CMX, and compares the program's two reports.
import ../report { cmx_report_for, report_for }
import ./plain_lists { Shot, Shots, blend_into, list_text }
import ./rates { ModelRate }
import ./window { Entry, hard_scenes, labels_around, log_text }
import ./wording { lacking }

fn record_label(rate: ModelRate, frame: Int) -> Text {
  "01:00:{(frame / rate.per_second).zero_pad(2)}:{(frame % rate.per_second).zero_pad(2)}"
}

// A CMX blend starts on its cut, so each cut moves back to where its blend starts. A shot that
// blends out after it has blended in goes on in a line with no frames.
fn as_cmx(rate: ModelRate, labels: [Text], shots: [Shot]) -> Text {
  var text = "TITLE: THE SAME CUT\n", clock = 0
  for at, shot in shots {
    (before, after) = blend_into(shots, at)
    (next_before, next_after) = blend_into(shots, at + 1)
    first = shot.first - before
    past = shot.first + shot.length - next_before
    record_in = record_label(rate, clock)
    clock += past - first
    record_out = record_label(rate, clock)
    points = "{labels[first]} {labels[past]} {record_in} {record_out}"
    if before + after == 0 {
      text += "{at + 1} {shot.reel.name} V C {points}\n"
      continue
    }

    text += "{at} {shot.reel.name} V D {before + after} {points}\n"
    if next_before + next_after > 0 {
      empty = "{labels[past]} {labels[past]} {record_out} {record_out}"
      text += "{at + 1} {shot.reel.name} V C {empty}\n"
    }
  }

  text
}

test "the same cut lacks the same frames in either kind of list" (
  rate: ModelRate,
  drawn: Shots,
  entries: [Entry],
) {
  // Each shot is made long enough for its transitions.
  var shots: List<Shot> = copy drawn
  for at, edit shot in shots {
    shot.length = max(shot.length, blend_into(drawn, at).1 + blend_into(drawn, at + 1).0)
  }

  for scene in hard_scenes {
    labels = labels_around(rate, scene)
    log = log_text(rate, labels, entries)
    plain = report_for(list_text(rate, labels, shots), [log])
    expect lacking(cmx_report_for(rate.title, as_cmx(rate, labels, shots), log), labels)
      == lacking(plain, labels)
  }
}
