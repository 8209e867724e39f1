// Reads an edit decision list, whose rows are `EDIT REEL IN OUT`.
import ./notation { Problem }
import ./rows { Mistake, Row }
import ./spans { Span }
import ./timecode { Rate }

pub data Edit { name: Text, line: Int, reel: Text, shot: Span }

pub data EditList { rate: Rate, edits: List<Edit> }

fn read_edit(row: Row) -> Edit {
  [name, reel, in_point, out_point] = row.words
    else fail Problem { message: "expected EDIT REEL IN OUT" }

  Edit { name, line: row.line, reel, shot: notation.read_range(row.rate, in_point, out_point) }
}

pub fn parse(text: Str) -> EditList {
  var edits = List<Edit>()
  rate = rows.read_each(text, row => edits.push(read_edit(row)))

  // A list that was exported empty mustn't pass.
  if edits.is_empty() {
    fail Mistake { line: none, message: "the list has no edits" }
  }

  EditList { rate, edits }
}
