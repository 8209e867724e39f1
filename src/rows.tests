// The claims take lines and words from std's functions. These tests find them a byte at a time.
import unicode

// Each row as its line's number and its words.
fn rows_of(text: Str) -> List<Text> {
  read_all(text, "no rate", row => "{row.line} {row.words.join(" ")}").items
}

fn expected_rows(text: Str) -> List<Text> {
  var found = List<Text>(), line = 1, words = "", is_comment = false, previous: u8 = '\n'
  for byte in (text + "\n").bytes {
    starts_word = previous is ' ' | '\t' | '\r' | '\n'
    if byte is '\r' | '\n' {
      if not words.is_empty() { found.push("{line}{words}") }
      if not (byte == '\n' and previous == '\r') { line += 1 }
      (words, is_comment) = ("", false)
    } else if byte == '#' and starts_word {
      is_comment = true
    } else if not is_comment and byte is not ' ' | '\t' {
      words += "{if starts_word { " " } else { "" }}{Char(byte)}"
    }

    previous = byte
  }

  found
}

test "rows and their line numbers match the model, for every short mix of endings and comments" {
  var bodies: List<Text> = [""]
  for _ in 0..6 {
    bodies = bodies.flat_map(body => ["a", "#", " ", "\t", "\r", "\n"].map(piece => body + piece))
    for body in bodies {
      // The model doesn't know rate lines, so it gets a blank one.
      expect rows_of("rate 25\n{body}") == expected_rows("\n{body}")
    }
  }
}

fn blamed_line(text: Str) -> Int? {
  _ = read_all(text, "no rate", row => {
    if row.words[0] == "bad" { fail Problem { message: "bad" } }
    row.line
  }) catch mistake {
    return mistake.line
  }

  none
}

test "the first mistake is the one that's reported" {
  expect blamed_line("rate 25\ngood\n\nrate 24\nbad") == 4
  expect blamed_line("rate 25\ngood\nbad\nrate 24\nbad") == 3
  expect blamed_line("# day 1\n\ngood\nrate 25\nbad") == 3
  expect blamed_line("\nrate 26\nbad") == 2
}

// By Unicode's own tables, that's any white space but a tab or a space of some width.
fn forces_new_line(char: Char) -> Bool {
  unicode.trim("{char}").is_empty() and char != '\t' and unicode.category(char) != :space_separator
}

test "whatever starts a new line on screen, the row after it is read or its line is refused" {
  for code in 0..0x10000 {
    char = Char.of(u32(code)) else continue
    commented = "rate 25\nfirst # note{char}second"
    if char is '\n' | '\r' {
      expect rows_of(commented) == ["2 first", "3 second"]
    } else if char == '\u{feff}' {
      expect rows_of(commented) fails Mistake { line: 2, .. }  // A joined file starts here.
    } else if forces_new_line(char) {
      for text in [commented, "rate 25\n#{char}second", "rate 25\n{char}second"] {
        expect rows_of(text) fails Mistake { line: 2, .. }
      }
    } else {
      expect rows_of(commented) == ["2 first"]
    }
  }
}
