// What plain lists and logs share: a rate line, then a row of words on each line, with comments.
import ./notation { Problem }
import ./text_file { Mistake, has_stray_break, lines_of, refuse_stray_break, unify_breaks }
import ./timecode { Rate }

pub data Row { line: Int, rate: Rate, words: List<Str> }

// A file's rate, and what was made of each of its rows, in order.
pub data Contents<T> { rate: Rate, items: List<T> }

// The words of a line, up to the first that starts with #.
pub spec fn words_of(line: [u8]) -> List<List<u8>> {
  opaque
  words = line.word_list()
  words[..words.find_where(word => word.starts_with("#")) else words.size]
}

pub spec fn is_blank(line: [u8]) -> Bool { words_of(line).size == 0 }

pub spec fn is_row(line: [u8]) -> Bool { words_of(line).first() is some(word) and word != "rate" }

pub spec fn states_rate(line: [u8], rate: Rate) -> Bool {
  words = words_of(line)
  words.size == 2 and words[0] == "rate" and words[1] == rate.title
}

// The first line that isn't blank states this rate.
pub spec fn opens_with(lines: [List<u8>], rate: Rate) -> Bool {
  lines.find_where(line => not is_blank(line)) is some(first) and states_rate(lines[first], rate)
}

// The file opens with this rate, and each of its lines is blank, a row or the same rate again.
// None has a stray break.
pub spec fn follows_layout(lines: [List<u8>], rate: Rate) -> Bool {
  opens_with(lines, rate)
    and (every line in lines { is_blank(line) or is_row(line) or states_rate(line, rate) })
    and every line in lines { not has_stray_break(line) }
}

spec fn Row.is_on(self, lines: [List<u8>], index: Int, rate: Rate) -> Bool {
  lines.get(index) is some(line)
    and @line == index + 1
    and @rate == rate
    and @words == words_of(line)
}

// Where the rows are among the lines.
pub spec fn row_indexes(lines: [List<u8>]) -> List<Int> {
  claim every index in result { 0 <= index < lines.size and is_row(lines[index]) }
  claim every index, line in lines {
    if is_row(line) { result.has(index) }
  }

  last = lines.last() else return []
  earlier = row_indexes(lines[..lines.size - 1])
  if is_row(last) { earlier + [lines.size - 1] } else { earlier }
}

fn words_before_comment(line: Str) -> List<Str> {
  claim result == words_of(line)

  var words = List<Str>()
  for word in line.words() {
    invariant words + _rest.remaining() == line.bytes.word_list()
    invariant every kept in words { not kept.starts_with("#") }

    if word.starts_with("#") { break }
    words.push(word)
  }

  words
}

// A rate line may be repeated, so that files can be joined end to end.
fn read_rate_line(words: [Str], earlier: Rate?) -> Rate {
  [_, title] = words else fail Problem { message: "expected one rate, as in 'rate 29.97df'" }
  rate = notation.read_rate(title)
  if earlier is some(first) and first != rate {
    fail Problem { message: "a file has one rate, and this one's is {first.title}" }
  }

  rate
}

// Passes each row to `read_row`, and keeps what it returns. Stops at the first mistake.
// A file that has a row before its rate is refused with `no_rate_message`.
pub fn read_all<T: Owned + Equal>(
  text: Str,
  no_rate_message: Str,
  read_row: fn(Row) -> T fails Problem,
) -> Contents<T> {
  spec lines = lines_of(text)
  claim if succeeds { follows_layout(lines, result.rate) }
  claim if succeeds {
    result.items.size == row_indexes(lines).size and every at, index in row_indexes(lines) {
      any row: Row {
        row.is_on(lines, index, result.rate)
          and read_row(row) returns item
          and item == result.items[at]
      }
    }
  }

  // A file that opens with a rate is refused only at a stray break, a bad rate line, or a row that
  // can't be read.
  claim if fails mistake {
    every opening: Rate {
      if opens_with(lines, opening) {
        mistake.line is some(line)
          and lines.get(line - 1) is some(content)
          and if has_stray_break(content) {
            true
          } else if is_row(content) {
            any row: Row {
              row.is_on(lines, line - 1, opening) and read_row(row) fails _
            }
          } else {
            not is_blank(content) and not states_rate(content, opening)
          }
      }
    }
  }

  unified = unify_breaks(text)
  var rate: Rate? = none, items = List<T>()
  prove unified.lines() == lines
  for index, content in unified.lines() {
    invariant match rate {
      some(known) => opens_with(lines, known) and every done in lines[..index] {
        is_blank(done) or is_row(done) or states_rate(done, known)
      }
      none => every done in lines[..index] { is_blank(done) }
    }

    invariant every done in lines[..index] { not has_stray_break(done) }
    invariant items.size == row_indexes(lines[..index]).size
    invariant every at, done in row_indexes(lines[..index]) {
      rate is some(known) and any row: Row {
        row.is_on(lines, done, known) and read_row(row) returns item and item == items[at]
      }
    }

    line = index + 1
    refuse_stray_break(content, line)
    words = words_before_comment(content)
    prove words == words_of(lines[index])
    prove lines[..index + 1][..index] == lines[..index]
    prove row_indexes(lines[..index + 1])
      == if is_row(lines[index]) {
        row_indexes(lines[..index]) + [index]
      } else {
        row_indexes(lines[..index])
      }

    prove is_row(lines[index]) == (words.size > 0 and words[0] != "rate")
    if words.is_empty() { continue }

    {
      if words[0] == "rate" {
        rate = read_rate_line(words, rate)
      } else {
        known = rate else fail Problem { message: no_rate_message }
        items.push(read_row(Row { line, rate: known, words }))
      }
    } catch problem {
      fail Mistake { line, message: problem.message }
    }
  }

  Contents { rate: rate else fail Mistake { line: none, message: "the file is empty" }, items }
}
