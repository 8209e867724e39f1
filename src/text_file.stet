// What every file needs, whatever its format: its bytes are decoded, and split into lines.

// A problem in a file. It has no line if it's about the whole file.
pub data Mistake { line: Int?, message: Text }

// A file's lines end in LF, CR LF or CR, and a byte-order mark at the start of one isn't part of
// it.
pub spec fn lines_of(text: [u8]) -> List<List<u8>> {
  opaque
  unified = text.replace("\r\n", "\n").replace("\r", "\n").replace("\n\u{feff}", "\n")
  if unified.starts_with("\u{feff}") { unified[3..].line_list() } else { unified.line_list() }
}

// Some editors start a new line at these characters and others don't, so nobody can tell whether
// what follows one is meant as a row. The last is a byte-order mark, which starts a joined file.
pub fn has_stray_break(line: [u8]) -> Bool {
  ["\u{b}", "\u{c}", "\u{85}", "\u{2028}", "\u{2029}", "\u{feff}"].any(
    stray => line.contains(stray)
  )
}

pub fn refuse_stray_break(content: Str, line: Int) {
  claim fails == has_stray_break(content)
  claim if fails mistake { mistake.line == line }

  if not has_stray_break(content) { return }
  message = if content.contains("\u{feff}") {
    "a joined file starts inside this line: put a line break before it"
  } else {
    "the line has a break in it that isn't LF, CR LF or CR: retype it"
  }

  fail Mistake { line, message }
}

// Some editing systems end lines with CR alone. A comment mustn't swallow the rows after it.
// Files that were joined may each start with a byte-order mark, and `lines` drops only the first.
pub fn unify_breaks(text: Str) -> Text {
  claim result.lines() == lines_of(text)

  text.replace("\r\n", "\n").replace("\r", "\n").replace("\n\u{feff}", "\n")
}

// The number of the line that goes on from this start of a file.
fn line_after(start: [u8]) -> Int { unify_breaks(start.utf8_lossy()).count("\n") + 1 }

// A file's bytes as text. Blames the line of the first byte that's zero or isn't UTF-8. A failed
// copy can leave zeros in place of whole lines, which a comment would then swallow.
pub fn decode(bytes: [u8]) -> Str {
  claim succeeds == (is_utf8(bytes) and not bytes.has(0))
  claim if succeeds { result.bytes == bytes }

  (start, after_zero) = bytes.cut(0)
  text = start.utf8() else {
    at = start.find_invalid_utf8() else panic("it isn't UTF-8")
    fail Mistake { line: line_after(start[..at]), message: "it isn't UTF-8 text" }
  }

  if after_zero is not none {
    message = "the line has a zero byte in it: the file may be a failed copy"
    fail Mistake { line: line_after(start), message }
  }

  text
}
