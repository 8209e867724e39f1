// These tests run the real main on a simulated machine.
import server/scenarios { CommandResult, run_command, start_command, write_file }

pub fn with_tool(scene: fn()) { scenarios.run(main, autostart: false, scene) }

pub fn write_inputs(list: [u8], log: [u8]) {
  write_file("cut.edl", list)
  write_file("day.log", log)
}

// Runs the command on cut.edl and day.log, and then on day2.log and so on for any other logs.
pub fn run_on(list: [u8], log: [u8], options: Str = "", other_logs: [Str] = []) -> CommandResult {
  write_inputs(list, log)
  var arguments = "{options} cut.edl day.log"
  for at, other in other_logs {
    name = "day{at + 2}.log"
    write_file(name, other)
    arguments += " {name}"
  }

  run_command(arguments)
}

pub fn refused(message: Str) -> CommandResult {
  CommandResult { exit_code: 2, stderr: "conform: {message}\n" }
}

pub const one_edit = "rate 25\n1 A 10:00:00:00 10:00:01:00"
pub const one_recording = "rate 25\nA 10:00:00:00 10:00:01:00"
pub const two_seconds = "rate 24\nA 10:00:00:00 10:00:02:00\n"
const ten_minutes = "rate 24\nA001 10:00:00:00 10:10:00:00\n"

test "a list passes if all of its footage was recorded" with scenarios {
  with_tool(() => {
    expect run_on(one_edit, one_recording)
      == CommandResult { stdout: "OK: no footage is missing from 1 edit.\n" }
  })
}

test "the report gives each range that each edit lacks" with scenarios {
  list = """
    rate 29.97df
    001 A 00:00:58;00 00:01:02;00
    002 A 00:00:50;00 00:00:59;29
    003 B 23:59:59;00 00:00:01;00
    """
  log = """
    rate 29.97df
    A 00:00:50;00 00:00:59;29
    A 00:01:00;02 00:01:01;00
    """
  stdout = """
    Edit 001 (line 2) on reel A lacks:
      00:00:59;29 00:01:00;02  1 frame of the shot
      00:01:01;00 00:01:02;00  30 frames of the shot

    Edit 003 (line 4) on reel B, which is in no log, lacks:
      23:59:59;00 00:00:01;00  60 frames of the shot

    FAILED: footage is missing from 2 of 3 edits.

    """
  with_tool(() => {
    expect run_on(list, log) == CommandResult { exit_code: 1, stdout }
  })
}

test "a dissolve needs handles on both shots, over midnight and skipped labels" with scenarios {
  list = """
    rate 29.97df
    001 A 00:00:50;00 00:00:59;25
    002 B 00:00:00;04 00:00:05;00 dissolve 20
    """
  short = """
    rate 29.97df
    A 00:00:50;00 00:01:00;06
    B 23:59:59;25 00:00:05;00
    """
  stdout = """
    Edit 001 (line 2) on reel A lacks:
      00:01:00;06 00:01:00;07  1 frame of the tail handle

    Edit 002 (line 3) on reel B lacks:
      23:59:59;24 23:59:59;25  1 frame of the head handle

    FAILED: footage is missing from 2 of 2 edits.

    """
  enough = "{short}\nA 00:01:00;06 00:01:00;07\nB 23:59:59;24 23:59:59;25"
  with_tool(() => {
    expect run_on(list, short) == CommandResult { exit_code: 1, stdout }
    expect run_on(list, enough).exit_code == 0
  })
}

test "a name can't send escapes to the terminal" with scenarios {
  with_tool(() => {
    name = "\u{1b}[2J"
    shown = run_on("rate 25\n{name} {name} 10:00:00:00 10:00:01:00", one_recording)
    expect shown.exit_code == 1 and not shown.stdout.contains("\u{1b}")
    message = run_on("rate {name}", one_recording)
    expect message.exit_code == 2 and not message.stderr.contains("\u{1b}")
  })
}

test "input that can't be checked exits with 2, and says where" with scenarios {
  with_tool(() => {
    expect run_on(one_edit, "rate 25\nA") == refused("day.log:2: expected REEL IN OUT")
    expect run_on("rate 25", one_recording) == refused("cut.edl: the list has no edits")
    expect run_on(one_edit, "rate 24\nA 10:00:00:00 10:00:01:00")
      == refused("day.log: reel A is logged at 24, but the list is at 25")

    write_inputs(one_edit, one_recording)
    expect run_command("cut.edl gone") == refused("gone: no such file or folder")
    expect run_command("cut.edl").exit_code == 2

    write_file("binary", [u8(0xff)])
    expect run_command("cut.edl binary") == refused("binary:1: it isn't UTF-8 text")
  })
}

test "--rate has to be the list's own" with scenarios {
  with_tool(() => {
    expect run_on(one_edit, one_recording, "--rate 25") == run_on(one_edit, one_recording)
    expect run_on(one_edit, one_recording, "--rate 24")
      == refused("cut.edl: the list is at 25, but --rate is 24")
    expect run_on(one_edit, one_recording, "--rate 26") == refused(
      "--rate: '26' isn't one of the rates 23.976, 24, 25, 29.97, 29.97df, 30, 48, 50, 59.94, "
        + "59.94df, 60"
    )

    // These two count their frames alike, but aren't the same rate.
    expect run_on("rate 24\n1 A 10:00:00:00 10:00:01:00", one_recording, "--rate 23.976")
      == refused("cut.edl: the list is at 24, but --rate is 23.976")
  })
}

test "every log is read, and a refusal names the one at fault" with scenarios {
  with_tool(() => {
    write_file("cut.edl", one_edit)
    write_file("early.log", "rate 25\nA 10:00:00:00 10:00:00:12")
    write_file("late.log", "rate 25\nA 10:00:00:12 10:00:01:00")
    write_file("film.log", "rate 24\nB 10:00:00:00 10:00:01:00\nA 10:00:00:00 10:00:01:00")
    write_file("bad.log", "rate 24\nB 10:00:00:00 10:00:00:24")
    expect run_command("cut.edl late.log early.log").exit_code == 0
    expect run_command("cut.edl early.log early.log").exit_code == 1
    expect run_command("cut.edl early.log film.log late.log")
      == refused("film.log: reel A is logged at 24, but the list is at 25")
    expect run_command("cut.edl early.log late.log bad.log")
      == refused("bad.log:2: 10:00:00:24 doesn't exist: frames go up to 23")
  })
}

test "a swapped recording through midnight doesn't stand for the rest of the day" with scenarios {
  with_tool(() => {
    expect run_on("rate 25\n1 A 12:00:00:00 12:00:01:00", "rate 25\nA 00:03:00:00 23:58:00:00")
      == refused(
        "day.log:2: the range lasts 12 hours or more: if 00:03:00:00 and 23:58:00:00 aren't "
          + "swapped, split it in two"
      )
  })
}

test "a comment can't hide the edit after a Unicode line separator" with scenarios {
  with_tool(() => {
    expect run_on("{one_edit} # good take\u{2028}2 B 10:00:00:00 10:00:01:00", one_recording)
      == refused("cut.edl:2: the line has a break in it that isn't LF, CR LF or CR: retype it")
  })
}

const zero_byte = "the line has a zero byte in it: the file may be a failed copy"

test "zero bytes in a comment can't hide the lines that they replaced" with scenarios {
  list = "TITLE: X\n1 A V C 10:00:00:00 10:00:02:00 01:00:00:00 01:00:02:00\n* FROM CL"
  log = "rate 24\n# day{"\0".repeat(12)}\nA 10:00:00:00 10:00:02:00\n"
  with_tool(() => {
    expect run_on(list + "\0".repeat(80), two_seconds, "--rate 24")
      == refused("cut.edl:3: {zero_byte}")
    expect run_on("{list}\0", two_seconds) == refused("cut.edl:3: {zero_byte}")  // with no --rate
    expect run_on("rate 24\n1 A 10:00:00:00 10:00:02:00\n", log)
      == refused("day.log:2: {zero_byte}")
  })
}

const sample_cmx = """

  TITLE: é
  FCM: NON-DROP FRAME
  1 A V C 10:00:00:00 10:00:02:00 01:00:00:00 01:00:02:00
  M2 A 0 10:00:00:00
  \u{feff}* x

  """

// Good files, with each kind of line that they may have.
table Sample | arguments: Str             | text: Str {
  plain      | "sample day.log"           | "\u{feff}rate 24\n\n1 A 10:00:00:00 10:00:02:00 #\n "
  cmx        | "--rate 24 sample day.log" | sample_cmx
  log        | "cut.edl day.log sample"   | "rate 25 # é\n\nB 10:00:00:00 10:00:02:00\n#"
}

// Puts the bytes at each place in each line of each sample, and expects that line to be blamed.
fn expect_refusal_anywhere(bad: [u8], message: Str) {
  sample = each(Sample.all)
  ending = each("\n", "\r\n", "\r")
  lines = sample.text.split('\n').map(line => copy line.bytes)
  with_tool(() => {
    write_inputs("rate 24\n1 A 10:00:00:00 10:00:02:00", two_seconds)
    write_file("sample", lines.join(ending))
    expect run_command(sample.arguments).exit_code == 0
    for index, line in lines {
      for at in 0..=line.size {
        if line[..at].utf8() is none { continue }
        var damaged = copy lines
        damaged[index] = concat([line[..at], bad, line[at..]])
        write_file("sample", damaged.join(ending))
        expect run_command(sample.arguments) == refused("sample:{index + 1}: {message}")
      }
    }
  })
}

test "a zero byte is refused with its line, wherever it is" with scenarios {
  expect_refusal_anywhere([0], zero_byte)
}

const not_utf8 = "it isn't UTF-8 text"

test "a Latin-1 letter in a clip's name is refused with its line" with scenarios {
  start = "TITLE: X\n1 A V C 10:00:00:00 10:00:02:00 01:00:00:00 01:00:02:00\n* FROM CLIP NAME: caf"
  list = concat([start, [0xe9], "\n* TO CLIP NAME: caf", [0xe9], "\n"])
  with_tool(() => {
    expect run_on(list, two_seconds, "--rate 24") == refused("cut.edl:3: {not_utf8}")
  })
}

test "a byte that isn't UTF-8 is refused with its line, wherever it is" with scenarios {
  // A character that's cut off, one with no start, an overlong line break and a surrogate.
  kinds: List<List<u8>> = [[0xe2, 0x82], [0x80], [0xc0, 0x8a], [0xed, 0xa0, 0x80]]
  expect_refusal_anywhere(each(kinds), not_utf8)
}

test "of a zero and a byte that isn't UTF-8, the first is blamed" with scenarios {
  with_tool(() => {
    expect run_on(one_edit, concat(["rate 25\n#\0\n#", [0xe9]]))
      == refused("day.log:2: {zero_byte}")
    expect run_on(one_edit, concat(["rate 25\n#", [0xe9], "\n#\0"]))
      == refused("day.log:2: {not_utf8}")
  })
}

test "files that start with a byte-order mark can be joined" with scenarios {
  ok = CommandResult { stdout: "OK: no footage is missing from 1 edit.\n" }
  later = each("\u{feff}{one_recording}", "\u{feff}A 10:00:00:00 10:00:01:00")
  with_tool(() => { expect run_on(one_edit, "\u{feff}rate 25\n{later}") == ok })
}

test "a comment can't hide the rate of a joined log that has a byte-order mark" with scenarios {
  log = "rate 25\nB 10:00:00:00 10:00:01:00 # last\u{feff}rate 24\nA 10:00:00:00 10:00:01:00"
  with_tool(() => {
    expect run_on(one_edit, log)
      == refused("day.log:2: a joined file starts inside this line: put a line break before it")
  })
}

test "a report that's lost exits with 3" with scenarios {
  with_tool(() => {
    write_inputs(one_edit, one_recording)
    process = start_command("cut.edl day.log")
    process.close_output()
    expect process.wait_for_exit(1m) == 3
  })
}

test "a CMX list needs --rate, and has to agree with it" with scenarios {
  event = "001  A001  V  C  10:00:00:00 10:00:02:00 01:00:00:00 01:00:02:00\n"
  with_tool(() => {
    expect run_on("TITLE: ONE\n{event}", ten_minutes, "--rate 24")
      == CommandResult { stdout: "OK: no footage is missing from 1 edit.\n" }
    expect run_on("TITLE: NO RATE\n{event}", ten_minutes)
      == refused("cut.edl: a CMX list needs a rate, as in --rate 24")
    log = "rate 29.97\nA001 10:00:00:00 10:10:00:00\n"
    expect run_on("TITLE: WRONG COUNT\nFCM: DROP FRAME\n{event}", log, "--rate 29.97")
      == refused("cut.edl:2: the list is DROP FRAME, but --rate is 29.97")
  })
}

const rate_first = "expected the rate first, as in 'rate 29.97df'"
const rate_or_title = "{rate_first}, but a CMX list has to start with TITLE:"

test "a CMX list with no title is told that it needs one" with scenarios {
  list = "FCM: NON-DROP FRAME\n1 A V C 10:00:00:00 10:00:02:00 01:00:00:00 01:00:02:00\n"
  with_tool(() => {
    expect run_on(list, two_seconds, "--rate 24") == refused("cut.edl:1: {rate_or_title}")
  })
}

test "a list that opens with no rate or title is told of TITLE:, and a log isn't" with scenarios {
  (above, line) = each(("", 1), ("\u{feff}\r\n# cut 3\r", 3))
  first = each(
    "* FROM CLIP NAME: X",
    "title: X",
    "TITLE X",
    "1 A V C 10:00:00:00 10:00:02:00 01:00:00:00 01:00:02:00",
    "1 A 10:00:00:00 10:00:02:00",
    "A 10:00:00:00 10:00:02:00",
  )
  text = "{above}{first}\nTITLE: X\nrate 24\n"
  with_tool(() => {
    expect run_on(text, two_seconds) == refused("cut.edl:{line}: {rate_or_title}")
    expect run_on(text, two_seconds, "--rate 24") == refused("cut.edl:{line}: {rate_or_title}")
    expect run_on(one_edit, text) == refused("day.log:{line}: {rate_first}")
  })
}

test "black and sound use no reel, so it may be logged at another rate" with scenarios {
  points = "10:00:00:00 10:00:02:00 01:00:00:00 01:00:02:00"
  list = "TITLE:\n1 BL V C {points}\n2 A001 A C {points}\n"
  log = "{ten_minutes}BL 10:00:00:00 10:10:00:00"
  stdout = "OK: no footage is missing from 1 edit.\nNot checked: 1 sound event.\n"
  with_tool(() => {
    expect run_on(list, log, "--rate 25") == CommandResult { stdout }
    expect run_on("{list}3 A001 V C {points}", log, "--rate 25")
      == refused("day.log: reel A001 is logged at 24, but the list is at 25")
  })
}

test "an event whose M2 line was lost is refused" with scenarios {
  list = """
    TITLE: LOST SPEED
    001  A001  V  C  10:00:00:00 10:00:02:00 01:00:00:00 01:00:02:00
    002  A001  V  C  10:01:00:00 10:01:04:00 01:00:02:00 01:00:04:00
    """
  with_tool(() => {
    expect run_on(list, ten_minutes, "--rate 24") == refused(
      "cut.edl:3: the source has 96 frames, but the record has 48, and no M2 gives a speed"
    )
  })
}

test "a CMX list with fades, a dissolve and sound passes" with scenarios {
  list = """
    TITLE: REEL 1 LOCKED #3
    FCM: NON-DROP FRAME

    001  BL       V     C        00:00:00:00 00:00:00:00 01:00:00:00 01:00:00:00
    001  A001     V     D    024 10:00:00:00 10:00:05:00 01:00:00:00 01:00:05:00
    EFFECTS NAME IS CROSS DISSOLVE
    * TO CLIP NAME: 12A-3

    002  S014     AA    C        10:00:00:00 10:00:09:00 01:00:00:00 01:00:09:00
    AUD  3    4

    003  A001     V     C        10:00:05:00 10:00:05:00 01:00:05:00 01:00:05:00
    003  A002     V     D    012 11:30:00:00 11:30:04:00 01:00:05:00 01:00:09:00

    004  A002     V     C        11:30:04:00 11:30:04:00 01:00:09:00 01:00:09:00
    004  BLACK    V     D    024 00:00:00:00 00:00:01:00 01:00:09:00 01:00:10:00
    >>> SOURCE A001 A001 060a2b34

    """
  log = """
    rate 24
    A001 10:00:00:00 10:00:05:12
    A002 11:30:00:00 11:30:05:00

    """
  stdout = """
    OK: no footage is missing from 3 edits.
    Not checked: 1 sound event.

    """
  with_tool(() => {
    expect run_on(list.replace("\n", "\r\n"), log, "--rate 24") == CommandResult { stdout }
  })
}

test "both lines of a wipe get a paragraph, and count as one edit" with scenarios {
  list = """
    TITLE: NIGHT
    FCM: DROP FRAME
    001  A001  AA/V  C        22:14:50:00 22:14:59:20 01:00:00:00 01:00:09:20
    002  A001  AA/V  C        22:14:59:20 22:14:59:20 01:00:09:20 01:00:09:20
    002  A002  AA/V  W001 020 23;59;58;00 00;00;02;00 01;00;09;20 01;00;13;20
    003  B007  B     C        05:00:00;00 05:00:01;00 01:00:13;20 01:00:14;20

    """
  log = """
    rate 29.97df
    A001 22;14;00;02 22;15;00;06
    A002 23:59:00;02 00:00:01;15

    """
  stdout = """
    Edit 002 (line 4) on reel A001 lacks:
      22:15:00;06 22:15:00;12  6 frames of the tail handle

    Edit 002 (line 5) on reel A002 lacks:
      00:00:01;15 00:00:02;00  15 frames of the shot

    Edit 003 (line 6) on reel B007, which is in no log, lacks:
      05:00:00;00 05:00:01;00  30 frames of the shot

    FAILED: footage is missing from 2 of 3 edits.

    """
  with_tool(() => {
    expect run_on(list, log, "--rate 29.97df") == CommandResult { exit_code: 1, stdout }
  })
}

test "a dissolve whose first line was lost is refused" with scenarios {
  list = """
    TITLE: LOST FIRST LINE
    001  A001  V  C  10:00:00:00 10:00:02:00 01:00:00:00 01:00:02:00
    * FROM CLIP NAME: 4B-1
    002  A001  V  D 012  10:01:00:00 10:01:02:00 01:00:02:00 01:00:04:00
    """
  with_tool(() => {
    expect run_on(list, ten_minutes, "--rate 24") == refused(
      "cut.edl:4: a dissolve or wipe has to follow a C with its number and track, whose "
        + "RECORD-OUT is its RECORD-IN"
    )
  })
}

test "fast, slow and frozen shots need the frames that they play" with scenarios {
  list = """
    TITLE: SPEEDS
    001  A001  V  C  10:00:00:00 10:00:02:00 01:00:00:00 01:00:02:00
    001  A001  A  C  10:00:00:00 10:00:02:00 01:00:00:00 01:00:02:00
    M2   A001  048.0  10:00:00:00
    002  A001  V  C  10:00:02:12 10:00:03:13 01:00:02:00 01:00:03:01
    M2   A001  012.0  10:00:02:12
    003  A001  V  C  10:00:02:23 10:00:03:00 01:00:03:01 01:00:08:01
    M2   A001  000.0  10:00:02:23
    004  S002  A2 C  09:00:00:00 09:00:05:00 01:00:03:01 01:00:08:01

    """
  log = """
    rate 23.976
    A001 10:00:00:00 10:00:03:00

    """
  stdout = """
    Edit 001 (line 2) on reel A001 lacks:
      10:00:03:00 10:00:04:00  24 frames of the shot

    Edit 002 (line 5) on reel A001 lacks:
      10:00:03:00 10:00:03:01  1 frame of the shot

    FAILED: footage is missing from 2 of 3 edits.
    Not checked: 2 sound events.

    """
  with_tool(() => {
    expect run_on(list, log, "--rate 23.976") == CommandResult { exit_code: 1, stdout }
  })
}

test "a reversed shot's gaps read forwards, before its handle's" with scenarios {
  list = """
    TITLE: REVERSE
    FCM: NON-DROP FRAME
    001  A001  V  C      00:00:01:00 23:59:59:00 10:00:00:00 10:00:01:00
    001  A002  V  D 010  12:00:00:00 12:00:02:00 10:00:01:00 10:00:03:00
    M2   A001  -050.0  00:00:01:00

    """
  log = """
    rate 25
    A001 23:59:58:10 00:00:01:00
    A002 12:00:00:00 12:00:02:00

    """
  stdout = """
    Edit 001 (line 3) on reel A001 lacks:
      00:00:01:00 00:00:01:01  1 frame of the shot
      23:59:58:06 23:59:58:10  4 frames of the tail handle

    FAILED: footage is missing from 1 of 1 edit.

    """
  with_tool(() => {
    expect run_on(list, log, "--rate 25") == CommandResult { exit_code: 1, stdout }
  })
}

test "a dissolve into a freeze of the same frame is checked" with scenarios {
  list = """
    TITLE: X
    1 A V C     10:00:01:23 10:00:01:23 01:00:00:00 01:00:00:00
    1 A V D 012 10:00:01:23 10:00:02:00 01:00:00:00 01:00:02:00
    M2 A 024.0 10:00:01:23
    M2 A 000.0 10:00:01:23

    """
  stdout = """
    Edit 1 (line 2) on reel A lacks:
      10:00:02:00 10:00:02:11  11 frames of the tail handle

    FAILED: footage is missing from 1 of 1 edit.

    """
  with_tool(() => {
    expect run_on(list, two_seconds, "--rate 24") == CommandResult { exit_code: 1, stdout }
  })
}

const picture_and_shorter_sound = """
  TITLE: X
  1 A V C 10:00:00:00 10:00:04:00 01:00:00:00 01:00:04:00
  1 A A C 10:00:00:00 10:00:02:00 01:00:00:00 01:00:04:00

  """

test "a speed for the sound can't hide missing picture" with scenarios {
  with_tool(() => {
    expect run_on("{picture_and_shorter_sound}M2 A 012.0 10:00:00:00\n", two_seconds, "--rate 24")
      == refused(
        "cut.edl:4: lines 2 and 3 both match, and their timecodes differ: each line needs its "
          + "own M2"
      )
  })
}

test "the picture and the sound may each have a speed" with scenarios {
  list = "{picture_and_shorter_sound}M2 A 024.0 10:00:00:00\nM2 A 012.0 10:00:00:00\n"
  stdout = """
    Edit 1 (line 2) on reel A lacks:
      10:00:02:00 10:00:04:00  48 frames of the shot

    FAILED: footage is missing from 1 of 1 edit.
    Not checked: 1 sound event.

    """
  with_tool(() => {
    expect run_on(list, two_seconds, "--rate 24") == CommandResult { exit_code: 1, stdout }
  })
}

test "a speed at the true rate loses no frames" with scenarios {
  list = """
    TITLE: X
    1 A V C 10:00:00:00 10:01:00:00 01:00:00:00 01:01:00:00
    M2 A 023.976 10:00:00:00
    2 B V C 11:00:00:00 11:02:00:00 01:01:00:00 01:02:00:00
    M2 B 047.952 11:00:00:00
    3 C V C 12:00:00:00 12:02:00:00 01:02:00:00 01:03:00:00
    M2 C 048.000 12:00:00:00

    """
  log = """
    rate 23.976
    A 10:00:00:00 10:00:59:23
    B 11:00:00:00 11:01:59:22
    C 12:00:00:00 12:02:00:00

    """
  stdout = """
    Edit 1 (line 2) on reel A lacks:
      10:00:59:23 10:01:00:00  1 frame of the shot

    Edit 2 (line 4) on reel B lacks:
      11:01:59:22 11:02:00:00  2 frames of the shot

    FAILED: footage is missing from 2 of 3 edits.

    """
  with_tool(() => {
    expect run_on(list, log, "--rate 23.976") == CommandResult { exit_code: 1, stdout }
  })
}

test "a reversed shot at the true rate loses no frames under a dissolve" with scenarios {
  list = """
    TITLE: X
    1 A V C     10:00:50;00 10:00:10;00 01:00:00;00 01:00:40;00
    1 B V D 030 11:00:00;00 11:00:02;00 01:00:40;00 01:00:42;00
    M2 A -029.97 10:00:50;00

    """
  log = "rate 29.97df\nA 10:00:09;02 10:00:55;00\nB 11:00:00;00 11:00:02;00\n"
  stdout = """
    Edit 1 (line 2) on reel A lacks:
      10:00:09;01 10:00:09;02  1 frame of the tail handle

    FAILED: footage is missing from 1 of 1 edit.

    """
  with_tool(() => {
    expect run_on(list, log, "--rate 29.97df") == CommandResult { exit_code: 1, stdout }
  })
}
