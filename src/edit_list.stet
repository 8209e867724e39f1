// Reads an edit decision list, whose rows are `EDIT REEL IN OUT [TRANSITION]`.
import ./notation { Problem }
import ./rows { Mistake, Row }
import ./spans { Span }
import ./timecode { Rate }
import ./transition { Transition }

// `opening` is the transition into this shot from the one before.
pub data Edit { name: Text, line: Int, reel: Text, shot: Span, opening: Transition }

pub type EditList { pub readonly rate: Rate, pub readonly edits: List<Edit> }
  claim every at in 0..@edits.size { blended_frames(@edits, at) <= @edits[at].shot.size() }

// The transition out of the shot at this position.
pub fn closing(edits: [Edit], at: Int) -> Transition {
  if edits.get(at + 1) is some(next) { next.opening } else { transition.cut }
}

// How many of a shot's own frames are blended with its neighbors.
fn blended_frames(edits: [Edit], at: Int) -> Int {
  edits[at].opening.after_cut + closing(edits, at).before_cut
}

fn read_edit(row: Row) -> Edit {
  [name, reel, in_point, out_point, ..] = row.words
    else fail Problem { message: "expected EDIT REEL IN OUT, and then any transition" }

  shot = notation.read_range(row.rate, in_point, out_point)
  Edit { name, line: row.line, reel, shot, opening: transition.parse(row.words[4..]) }
}

fn EditList.new(rate: Rate, take edits: List<Edit>) -> EditList {
  // A list that was exported empty mustn't pass.
  first = edits.first() else fail Mistake { line: none, message: "the list has no edits" }
  if first.opening != transition.cut {
    fail Mistake { line: first.line, message: "the first edit has no shot to blend from" }
  }

  // A blend that outlasted a shot would need frames beyond the shot's far end, or a third shot.
  for at, item in edits {
    blended = blended_frames(edits, at)
    if blended > item.shot.size() {
      has = item.shot.size().with_noun("frame")
      message = "the shot has {has}, but its transitions take up {blended.with_commas()}"
      fail Mistake { line: item.line, message }
    }
  }

  EditList { rate, edits }
}

pub fn parse(text: Str) -> EditList {
  contents = rows.read_all(text, row => read_edit(row))
  EditList(contents.rate, contents.items)
}
