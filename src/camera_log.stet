// Reads a camera log, whose rows are `REEL IN OUT`.
import ./footage { Recording }
import ./notation { Problem }
import ./rows { Row }
import ./timecode { Rate }

pub data CameraLog { rate: Rate, recordings: List<Recording> }

fn read_recording(row: Row) -> Recording {
  [reel, in_point, out_point] = row.words else fail Problem { message: "expected REEL IN OUT" }
  Recording { reel, span: notation.read_range(row.rate, in_point, out_point) }
}

pub fn parse(text: Str) -> CameraLog {
  var recordings = List<Recording>()
  rate = rows.read_each(text, row => recordings.push(read_recording(row)))
  CameraLog { rate, recordings }
}
