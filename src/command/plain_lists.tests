// Runs the command on plain lists.
import server/scenarios { CommandResult }
import /src/main { one_edit, one_recording, refused, run_on, with_tool }

test "a list passes if all of its footage was recorded" with scenarios {
  with_tool(() => {
    expect run_on(one_edit, one_recording)
      == CommandResult { stdout: "OK: no footage is missing from 1 edit.\n" }
  })
}

test "the report gives each range that each edit lacks" with scenarios {
  list = """
    rate 29.97df
    001 A 00:00:58;00 00:01:02;00
    002 A 00:00:50;00 00:00:59;29
    003 B 23:59:59;00 00:00:01;00
    """
  log = """
    rate 29.97df
    A 00:00:50;00 00:00:59;29
    A 00:01:00;02 00:01:01;00
    """
  stdout = """
    Edit 001 (line 2) on reel A lacks:
      00:00:59;29 00:01:00;02  1 frame of the shot
      00:01:01;00 00:01:02;00  30 frames of the shot

    Edit 003 (line 4) on reel B, which is in no log, lacks:
      23:59:59;00 00:00:01;00  60 frames of the shot

    FAILED: footage is missing from 2 of 3 edits.

    """
  with_tool(() => {
    expect run_on(list, log) == CommandResult { exit_code: 1, stdout }
  })
}

test "a dissolve needs handles on both shots, over midnight and skipped labels" with scenarios {
  list = """
    rate 29.97df
    001 A 00:00:50;00 00:00:59;25
    002 B 00:00:00;04 00:00:05;00 dissolve 20
    """
  short = """
    rate 29.97df
    A 00:00:50;00 00:01:00;06
    B 23:59:59;25 00:00:05;00
    """
  stdout = """
    Edit 001 (line 2) on reel A lacks:
      00:01:00;06 00:01:00;07  1 frame of the tail handle

    Edit 002 (line 3) on reel B lacks:
      23:59:59;24 23:59:59;25  1 frame of the head handle

    FAILED: footage is missing from 2 of 2 edits.

    """
  enough = "{short}\nA 00:01:00;06 00:01:00;07\nB 23:59:59;24 23:59:59;25"
  with_tool(() => {
    expect run_on(list, short) == CommandResult { exit_code: 1, stdout }
    expect run_on(list, enough).exit_code == 0
  })
}

test "a swapped recording through midnight doesn't stand for the rest of the day" with scenarios {
  with_tool(() => {
    expect run_on("rate 25\n1 A 12:00:00:00 12:00:01:00", "rate 25\nA 00:03:00:00 23:58:00:00")
      == refused(
        "day.log:2: the range lasts 12 hours or more: if 00:03:00:00 and 23:58:00:00 aren't "
          + "swapped, split it in two"
      )
  })
}

test "each alignment of a transition needs its own handles, at 59.94df" with scenarios {
  list = """
    rate 59.94df
    # each alignment
    1 A 00:00:58;00 00:00:59;55
    2 B 00:00:00;04 00:00:05;00 dissolve 25
    3 C 09:00:10;00 09:00:12;00 wipe 30 start
    4 D 10:01:00;10 10:01:02;00 dissolve 20 end

    """
  log = """
    rate 59.94df
    A 00:00:58;00 00:00:59;55
    B 00:00:00;04 00:00:05;00
    C 09:00:10;00 09:00:12;00
    D 10:01:00;10 10:01:02;00

    """
  stdout = """
    Edit 1 (line 3) on reel A lacks:
      00:00:59;55 00:01:00;12  13 frames of the tail handle

    Edit 2 (line 4) on reel B lacks:
      23:59:59;52 00:00:00;04  12 frames of the head handle
      00:00:05;00 00:00:05;30  30 frames of the tail handle

    Edit 4 (line 6) on reel D lacks:
      10:00:59;46 10:01:00;10  20 frames of the head handle

    FAILED: footage is missing from 3 of 4 edits.

    """
  with_tool(() => {
    expect run_on(list, log) == CommandResult { exit_code: 1, stdout }
  })
}

test "a log with a label that drop-frame skips is refused at that line" with scenarios {
  list = "rate 29.97df\n1 A 10:00:50;00 10:01:10;00\n"
  log = "rate 29.97df\nA 10:00:00;00 10:00:59;29\nA 10:01:00;00 10:02:00;02\n"
  with_tool(() => {
    expect run_on(list, log) == refused(
      "day.log:3: 10:01:00;00 is a label that drop-frame skips: the next frame is 10:01:00;02"
    )
  })
}

test "beside joined logs, one at another rate is refused only for a reel in use" with scenarios {
  list = "rate 24\n1 A 23:59:58:00 00:00:03:00\n"
  joined = "\u{feff}rate 24\rA 00:00:00:00 00:00:03:00 # after midnight\r"
    + "\u{feff}rate 24\r\nA 23:59:00:00 00:00:00:00\r\n"
  video = "rate 25\nB 10:00:00:00 10:00:01:00\n"
  with_tool(() => {
    expect run_on(list, joined, other_logs: [video])
      == CommandResult { stdout: "OK: no footage is missing from 1 edit.\n" }
    expect run_on(list, joined, other_logs: ["{video}A 10:00:00:00 10:00:01:00\n"])
      == refused("day2.log: reel A is logged at 25, but the list is at 24")
  })
}
