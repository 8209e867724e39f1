// Reads a camera log, whose rows are `REEL IN OUT`.
import ./footage { Recording }
import ./notation { Problem, names_range }
import ./rows {
  Row, follows_layout, is_blank, is_row, opens_with, row_indexes, states_rate, words_of,
}
import ./text_file { has_stray_break, lines_of }
import ./timecode { Rate }

pub data CameraLog { rate: Rate, recordings: List<Recording> }

spec fn names_recording(words: [List<u8>], rate: Rate, recording: Recording) -> Bool {
  words.size == 3
    and words[0] == recording.reel
    and names_range(words[1], words[2], rate, recording.span)
}

// The log has the text's rate, and for each of its rows, in order, the recording that it names.
pub spec fn CameraLog.is_written_in(self, text: [u8]) -> Bool {
  lines = lines_of(text)
  follows_layout(lines, @rate)
    and @recordings.size == row_indexes(lines).size
    and every at, index in row_indexes(lines) {
      names_recording(words_of(lines[index]), @rate, @recordings[at])
    }
}

spec fn is_well_written(line: [u8], rate: Rate) -> Bool {
  if has_stray_break(line) { return false }
  if is_row(line) {
    any recording: Recording { names_recording(words_of(line), rate, recording) }
  } else {
    is_blank(line) or states_rate(line, rate)
  }
}

fn read_recording(row: Row) -> Recording {
  claim if succeeds { names_recording(row.words, row.rate, result) }
  claim every recording: Recording {
    if names_recording(row.words, row.rate, recording) { succeeds and result == recording }
  }

  [reel, in_point, out_point] = row.words else fail Problem { message: "expected REEL IN OUT" }
  Recording { reel, span: notation.read_range(row.rate, in_point, out_point) }
}

const no_rate_message = "expected the rate first, as in 'rate 29.97df'"

pub fn parse(text: Str) -> CameraLog {
  claim if succeeds { result.is_written_in(text) }
  claim every log: CameraLog {
    if log.is_written_in(text) { succeeds }
  }

  // Once the rate is known, the line that's blamed really is wrong.
  claim if fails mistake {
    every rate: Rate {
      if opens_with(lines_of(text), rate) {
        mistake.line is some(line)
          and lines_of(text).get(line - 1) is some(content)
          and not is_well_written(content, rate)
      }
    }
  }

  contents = rows.read_all(text, no_rate_message, row => read_recording(row))
  CameraLog { rate: contents.rate, recordings: contents.items }
}
