// Runs the command on files with bad bytes, stray line breaks and byte-order marks.
import server/scenarios { CommandResult, run_command, write_file }
import /src/main { one_edit, one_recording, refused, run_on, two_seconds, with_tool, write_inputs }

const zero_byte = "the line has a zero byte in it: the file may be a failed copy"
const not_utf8 = "it isn't UTF-8 text"

test "zero bytes in a comment can't hide the lines that they replaced" with scenarios {
  list = "TITLE: X\n1 A V C 10:00:00:00 10:00:02:00 01:00:00:00 01:00:02:00\n* FROM CL"
  log = "rate 24\n# day{"\0".repeat(12)}\nA 10:00:00:00 10:00:02:00\n"
  with_tool(() => {
    expect run_on(list + "\0".repeat(80), two_seconds, "--rate 24")
      == refused("cut.edl:3: {zero_byte}")
    expect run_on("{list}\0", two_seconds) == refused("cut.edl:3: {zero_byte}")  // with no --rate
    expect run_on("rate 24\n1 A 10:00:00:00 10:00:02:00\n", log)
      == refused("day.log:2: {zero_byte}")
  })
}

test "a Latin-1 letter in a clip's name is refused with its line" with scenarios {
  start = "TITLE: X\n1 A V C 10:00:00:00 10:00:02:00 01:00:00:00 01:00:02:00\n* FROM CLIP NAME: caf"
  list = concat([start, [0xe9], "\n* TO CLIP NAME: caf", [0xe9], "\n"])
  with_tool(() => {
    expect run_on(list, two_seconds, "--rate 24") == refused("cut.edl:3: {not_utf8}")
  })
}

test "of a zero and a byte that isn't UTF-8, the first is blamed" with scenarios {
  with_tool(() => {
    expect run_on(one_edit, concat(["rate 25\n#\0\n#", [0xe9]]))
      == refused("day.log:2: {zero_byte}")
    expect run_on(one_edit, concat(["rate 25\n#", [0xe9], "\n#\0"]))
      == refused("day.log:2: {not_utf8}")
  })
}

const sample_cmx = """

  TITLE: é
  FCM: NON-DROP FRAME
  1 A V C 10:00:00:00 10:00:02:00 01:00:00:00 01:00:02:00
  M2 A 0 10:00:00:00
  \u{feff}* x

  """

// Good files, with each kind of line that they may have.
table Sample | arguments: Str             | text: Str {
  plain      | "sample day.log"           | "\u{feff}rate 24\n\n1 A 10:00:00:00 10:00:02:00 #\n "
  cmx        | "--rate 24 sample day.log" | sample_cmx
  log        | "cut.edl day.log sample"   | "rate 25 # é\n\nB 10:00:00:00 10:00:02:00\n#"
}

// Puts the bytes at each place in each line of each sample, and expects that line to be blamed.
fn expect_refusal_anywhere(bad: [u8], message: Str) {
  sample = each(Sample.all)
  ending = each("\n", "\r\n", "\r")
  lines = sample.text.split('\n').map(line => copy line.bytes)
  with_tool(() => {
    write_inputs("rate 24\n1 A 10:00:00:00 10:00:02:00", two_seconds)
    write_file("sample", lines.join(ending))
    expect run_command(sample.arguments).exit_code == 0
    for index, line in lines {
      for at in 0..=line.size {
        if line[..at].utf8() is none { continue }
        var damaged = copy lines
        damaged[index] = concat([line[..at], bad, line[at..]])
        write_file("sample", damaged.join(ending))
        expect run_command(sample.arguments) == refused("sample:{index + 1}: {message}")
      }
    }
  })
}

test "a zero byte is refused with its line, wherever it is" with scenarios {
  expect_refusal_anywhere([0], zero_byte)
}

test "a byte that isn't UTF-8 is refused with its line, wherever it is" with scenarios {
  // A character that's cut off, one with no start, an overlong line break and a surrogate.
  kinds: List<List<u8>> = [[0xe2, 0x82], [0x80], [0xc0, 0x8a], [0xed, 0xa0, 0x80]]
  expect_refusal_anywhere(each(kinds), not_utf8)
}

test "a comment can't hide the edit after a Unicode line separator" with scenarios {
  with_tool(() => {
    expect run_on("{one_edit} # good take\u{2028}2 B 10:00:00:00 10:00:01:00", one_recording)
      == refused("cut.edl:2: the line has a break in it that isn't LF, CR LF or CR: retype it")
  })
}

test "files that start with a byte-order mark can be joined" with scenarios {
  ok = CommandResult { stdout: "OK: no footage is missing from 1 edit.\n" }
  later = each("\u{feff}{one_recording}", "\u{feff}A 10:00:00:00 10:00:01:00")
  with_tool(() => { expect run_on(one_edit, "\u{feff}rate 25\n{later}") == ok })
}

test "a comment can't hide the rate of a joined log that has a byte-order mark" with scenarios {
  log = "rate 25\nB 10:00:00:00 10:00:01:00 # last\u{feff}rate 24\nA 10:00:00:00 10:00:01:00"
  with_tool(() => {
    expect run_on(one_edit, log)
      == refused("day.log:2: a joined file starts inside this line: put a line break before it")
  })
}
