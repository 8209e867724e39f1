// These tests run the real main on a simulated machine.
import server/scenarios { CommandResult, run_command, start_command, write_file }

pub fn with_tool(scene: fn()) { scenarios.run(main, autostart: false, scene) }

pub fn write_inputs(list: [u8], log: [u8]) {
  write_file("cut.edl", list)
  write_file("day.log", log)
}

// Runs the command on cut.edl and day.log, and then on day2.log and so on for any other logs.
pub fn run_on(list: [u8], log: [u8], options: Str = "", other_logs: [Str] = []) -> CommandResult {
  write_inputs(list, log)
  var arguments = "{options} cut.edl day.log"
  for at, other in other_logs {
    name = "day{at + 2}.log"
    write_file(name, other)
    arguments += " {name}"
  }

  run_command(arguments)
}

pub fn refused(message: Str) -> CommandResult {
  CommandResult { exit_code: 2, stderr: "conform: {message}\n" }
}

pub const one_edit = "rate 25\n1 A 10:00:00:00 10:00:01:00"
pub const one_recording = "rate 25\nA 10:00:00:00 10:00:01:00"
pub const two_seconds = "rate 24\nA 10:00:00:00 10:00:02:00\n"
pub const ten_minutes = "rate 24\nA001 10:00:00:00 10:10:00:00\n"

test "a list passes if all of its footage was recorded" with scenarios {
  with_tool(() => {
    expect run_on(one_edit, one_recording)
      == CommandResult { stdout: "OK: no footage is missing from 1 edit.\n" }
  })
}

test "the report gives each range that each edit lacks" with scenarios {
  list = """
    rate 29.97df
    001 A 00:00:58;00 00:01:02;00
    002 A 00:00:50;00 00:00:59;29
    003 B 23:59:59;00 00:00:01;00
    """
  log = """
    rate 29.97df
    A 00:00:50;00 00:00:59;29
    A 00:01:00;02 00:01:01;00
    """
  stdout = """
    Edit 001 (line 2) on reel A lacks:
      00:00:59;29 00:01:00;02  1 frame of the shot
      00:01:01;00 00:01:02;00  30 frames of the shot

    Edit 003 (line 4) on reel B, which is in no log, lacks:
      23:59:59;00 00:00:01;00  60 frames of the shot

    FAILED: footage is missing from 2 of 3 edits.

    """
  with_tool(() => {
    expect run_on(list, log) == CommandResult { exit_code: 1, stdout }
  })
}

test "a dissolve needs handles on both shots, over midnight and skipped labels" with scenarios {
  list = """
    rate 29.97df
    001 A 00:00:50;00 00:00:59;25
    002 B 00:00:00;04 00:00:05;00 dissolve 20
    """
  short = """
    rate 29.97df
    A 00:00:50;00 00:01:00;06
    B 23:59:59;25 00:00:05;00
    """
  stdout = """
    Edit 001 (line 2) on reel A lacks:
      00:01:00;06 00:01:00;07  1 frame of the tail handle

    Edit 002 (line 3) on reel B lacks:
      23:59:59;24 23:59:59;25  1 frame of the head handle

    FAILED: footage is missing from 2 of 2 edits.

    """
  enough = "{short}\nA 00:01:00;06 00:01:00;07\nB 23:59:59;24 23:59:59;25"
  with_tool(() => {
    expect run_on(list, short) == CommandResult { exit_code: 1, stdout }
    expect run_on(list, enough).exit_code == 0
  })
}

test "a name can't send escapes to the terminal" with scenarios {
  with_tool(() => {
    name = "\u{1b}[2J"
    shown = run_on("rate 25\n{name} {name} 10:00:00:00 10:00:01:00", one_recording)
    expect shown.exit_code == 1 and not shown.stdout.contains("\u{1b}")
    message = run_on("rate {name}", one_recording)
    expect message.exit_code == 2 and not message.stderr.contains("\u{1b}")
  })
}

test "input that can't be checked exits with 2, and says where" with scenarios {
  with_tool(() => {
    expect run_on(one_edit, "rate 25\nA") == refused("day.log:2: expected REEL IN OUT")
    expect run_on("rate 25", one_recording) == refused("cut.edl: the list has no edits")
    expect run_on(one_edit, "rate 24\nA 10:00:00:00 10:00:01:00")
      == refused("day.log: reel A is logged at 24, but the list is at 25")

    write_inputs(one_edit, one_recording)
    expect run_command("cut.edl gone") == refused("gone: no such file or folder")
    expect run_command("cut.edl").exit_code == 2

    write_file("binary", [u8(0xff)])
    expect run_command("cut.edl binary") == refused("binary:1: it isn't UTF-8 text")
  })
}

test "--rate has to be the list's own" with scenarios {
  with_tool(() => {
    expect run_on(one_edit, one_recording, "--rate 25") == run_on(one_edit, one_recording)
    expect run_on(one_edit, one_recording, "--rate 24")
      == refused("cut.edl: the list is at 25, but --rate is 24")
    expect run_on(one_edit, one_recording, "--rate 26") == refused(
      "--rate: '26' isn't one of the rates 23.976, 24, 25, 29.97, 29.97df, 30, 48, 50, 59.94, "
        + "59.94df, 60"
    )

    // These two count their frames alike, but aren't the same rate.
    expect run_on("rate 24\n1 A 10:00:00:00 10:00:01:00", one_recording, "--rate 23.976")
      == refused("cut.edl: the list is at 24, but --rate is 23.976")
  })
}

test "every log is read, and a refusal names the one at fault" with scenarios {
  with_tool(() => {
    write_file("cut.edl", one_edit)
    write_file("early.log", "rate 25\nA 10:00:00:00 10:00:00:12")
    write_file("late.log", "rate 25\nA 10:00:00:12 10:00:01:00")
    write_file("film.log", "rate 24\nB 10:00:00:00 10:00:01:00\nA 10:00:00:00 10:00:01:00")
    write_file("bad.log", "rate 24\nB 10:00:00:00 10:00:00:24")
    expect run_command("cut.edl late.log early.log").exit_code == 0
    expect run_command("cut.edl early.log early.log").exit_code == 1
    expect run_command("cut.edl early.log film.log late.log")
      == refused("film.log: reel A is logged at 24, but the list is at 25")
    expect run_command("cut.edl early.log late.log bad.log")
      == refused("bad.log:2: 10:00:00:24 doesn't exist: frames go up to 23")
  })
}

test "a swapped recording through midnight doesn't stand for the rest of the day" with scenarios {
  with_tool(() => {
    expect run_on("rate 25\n1 A 12:00:00:00 12:00:01:00", "rate 25\nA 00:03:00:00 23:58:00:00")
      == refused(
        "day.log:2: the range lasts 12 hours or more: if 00:03:00:00 and 23:58:00:00 aren't "
          + "swapped, split it in two"
      )
  })
}

test "a comment can't hide the edit after a Unicode line separator" with scenarios {
  with_tool(() => {
    expect run_on("{one_edit} # good take\u{2028}2 B 10:00:00:00 10:00:01:00", one_recording)
      == refused("cut.edl:2: the line has a break in it that isn't LF, CR LF or CR: retype it")
  })
}

const zero_byte = "the line has a zero byte in it: the file may be a failed copy"

test "zero bytes in a comment can't hide the lines that they replaced" with scenarios {
  list = "TITLE: X\n1 A V C 10:00:00:00 10:00:02:00 01:00:00:00 01:00:02:00\n* FROM CL"
  log = "rate 24\n# day{"\0".repeat(12)}\nA 10:00:00:00 10:00:02:00\n"
  with_tool(() => {
    expect run_on(list + "\0".repeat(80), two_seconds, "--rate 24")
      == refused("cut.edl:3: {zero_byte}")
    expect run_on("{list}\0", two_seconds) == refused("cut.edl:3: {zero_byte}")  // with no --rate
    expect run_on("rate 24\n1 A 10:00:00:00 10:00:02:00\n", log)
      == refused("day.log:2: {zero_byte}")
  })
}

const sample_cmx = """

  TITLE: é
  FCM: NON-DROP FRAME
  1 A V C 10:00:00:00 10:00:02:00 01:00:00:00 01:00:02:00
  M2 A 0 10:00:00:00
  \u{feff}* x

  """

// Good files, with each kind of line that they may have.
table Sample | arguments: Str             | text: Str {
  plain      | "sample day.log"           | "\u{feff}rate 24\n\n1 A 10:00:00:00 10:00:02:00 #\n "
  cmx        | "--rate 24 sample day.log" | sample_cmx
  log        | "cut.edl day.log sample"   | "rate 25 # é\n\nB 10:00:00:00 10:00:02:00\n#"
}

// Puts the bytes at each place in each line of each sample, and expects that line to be blamed.
fn expect_refusal_anywhere(bad: [u8], message: Str) {
  sample = each(Sample.all)
  ending = each("\n", "\r\n", "\r")
  lines = sample.text.split('\n').map(line => copy line.bytes)
  with_tool(() => {
    write_inputs("rate 24\n1 A 10:00:00:00 10:00:02:00", two_seconds)
    write_file("sample", lines.join(ending))
    expect run_command(sample.arguments).exit_code == 0
    for index, line in lines {
      for at in 0..=line.size {
        if line[..at].utf8() is none { continue }
        var damaged = copy lines
        damaged[index] = concat([line[..at], bad, line[at..]])
        write_file("sample", damaged.join(ending))
        expect run_command(sample.arguments) == refused("sample:{index + 1}: {message}")
      }
    }
  })
}

test "a zero byte is refused with its line, wherever it is" with scenarios {
  expect_refusal_anywhere([0], zero_byte)
}

const not_utf8 = "it isn't UTF-8 text"

test "a Latin-1 letter in a clip's name is refused with its line" with scenarios {
  start = "TITLE: X\n1 A V C 10:00:00:00 10:00:02:00 01:00:00:00 01:00:02:00\n* FROM CLIP NAME: caf"
  list = concat([start, [0xe9], "\n* TO CLIP NAME: caf", [0xe9], "\n"])
  with_tool(() => {
    expect run_on(list, two_seconds, "--rate 24") == refused("cut.edl:3: {not_utf8}")
  })
}

test "a byte that isn't UTF-8 is refused with its line, wherever it is" with scenarios {
  // A character that's cut off, one with no start, an overlong line break and a surrogate.
  kinds: List<List<u8>> = [[0xe2, 0x82], [0x80], [0xc0, 0x8a], [0xed, 0xa0, 0x80]]
  expect_refusal_anywhere(each(kinds), not_utf8)
}

test "of a zero and a byte that isn't UTF-8, the first is blamed" with scenarios {
  with_tool(() => {
    expect run_on(one_edit, concat(["rate 25\n#\0\n#", [0xe9]]))
      == refused("day.log:2: {zero_byte}")
    expect run_on(one_edit, concat(["rate 25\n#", [0xe9], "\n#\0"]))
      == refused("day.log:2: {not_utf8}")
  })
}

test "files that start with a byte-order mark can be joined" with scenarios {
  ok = CommandResult { stdout: "OK: no footage is missing from 1 edit.\n" }
  later = each("\u{feff}{one_recording}", "\u{feff}A 10:00:00:00 10:00:01:00")
  with_tool(() => { expect run_on(one_edit, "\u{feff}rate 25\n{later}") == ok })
}

test "a comment can't hide the rate of a joined log that has a byte-order mark" with scenarios {
  log = "rate 25\nB 10:00:00:00 10:00:01:00 # last\u{feff}rate 24\nA 10:00:00:00 10:00:01:00"
  with_tool(() => {
    expect run_on(one_edit, log)
      == refused("day.log:2: a joined file starts inside this line: put a line break before it")
  })
}

test "a report that's lost exits with 3" with scenarios {
  with_tool(() => {
    write_inputs(one_edit, one_recording)
    process = start_command("cut.edl day.log")
    process.close_output()
    expect process.wait_for_exit(1m) == 3
  })
}
