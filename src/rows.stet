// What both formats share: a rate line, then a row of words on each line, with comments.
import ./notation { Problem }
import ./timecode { Rate }

// A problem in a file. It has no line if it's about the whole file.
pub data Mistake { line: Int?, message: Text }

pub data Row { line: Int, rate: Rate, words: List<Str> }

fn words_before_comment(line: Str) -> List<Str> {
  var words = List<Str>()
  for word in line.words() {
    if word.starts_with("#") { break }
    words.push(word)
  }

  words
}

// A rate line may be repeated, so that files can be joined end to end.
fn read_rate_line(words: [Str], earlier: Rate?) -> Rate {
  [_, title] = words else fail Problem { message: "expected one rate, as in 'rate 29.97df'" }
  rate = notation.read_rate(title)
  if earlier is some(first) and first != rate {
    fail Problem { message: "a file has one rate, and this one's is {first.title}" }
  }

  rate
}

// Passes each row to `read_row`, and returns the file's rate. Stops at the first mistake.
pub fn read_each(text: Str, read_row: fn(Row) fails Problem) -> Rate {
  // Some editing systems end lines with CR alone. A comment mustn't swallow the rows after it.
  unified = text.replace("\r\n", "\n").replace("\r", "\n")
  var rate: Rate? = none
  for index, content in unified.lines() {
    line = index + 1
    words = words_before_comment(content)
    if words.is_empty() { continue }

    {
      if words[0] == "rate" {
        rate = read_rate_line(words, rate)
      } else {
        known = rate else fail Problem { message: "expected the rate first, as in 'rate 29.97df'" }
        read_row(Row { line, rate: known, words })
      }
    } catch problem {
      fail Mistake { line, message: problem.message }
    }
  }

  rate else fail Mistake { line: none, message: "the file is empty" }
}
