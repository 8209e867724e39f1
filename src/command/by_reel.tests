// Runs the command with --by-reel.
import server/scenarios { CommandResult }
import /src/main { one_edit, refused, run_on, with_tool }

test "--by-reel lists each reel's missing footage once" with scenarios {
  list = """
    rate 24
    001 B007 01:00:00:00 01:00:02:00
    002 A001 10:19:58:00 10:20:00:01
    003 A001 10:00:06:00 10:00:08:00
    004 A002 11:00:00:00 11:00:03:00
    005 A001 10:00:03:00 10:00:07:00

    """
  log = """
    rate 24
    A001 10:00:00:00 10:00:05:00
    A001 10:19:00:00 10:20:00:00
    A002 11:00:00:00 11:01:00:00

    """
  stdout = """
    Reel A001 lacks 73 frames:
      10:00:05:00 10:00:08:00  72 frames
      10:20:00:00 10:20:00:01  1 frame

    Reel B007, which is in no log, lacks 48 frames:
      01:00:00:00 01:00:02:00  48 frames

    FAILED: footage is missing from 4 of 5 edits.

    """
  with_tool(() => {
    expect run_on(list, log, "--by-reel") == CommandResult { exit_code: 1, stdout }
  })
}

test "by reel, shots and handles join, and a recorded frame keeps ranges apart" with scenarios {
  list = """
    rate 25
    1 A 09:00:00:00 09:00:04:00
    2 B 14:00:10:00 14:00:12:00 dissolve 20
    3 B 14:00:12:00 14:00:15:00
    4 B 14:00:13:00 14:00:13:10

    """
  first_log = "rate 25\nA 09:00:00:00 09:00:03:00\n"
  second_log = """
    rate 25
    A 09:00:03:05 09:00:03:06
    B 14:00:11:00 14:00:11:20

    """
  stdout = """
    Reel A lacks 34 frames:
      09:00:03:00 09:00:03:05  5 frames
      09:00:03:06 09:00:04:10  29 frames

    Reel B lacks 115 frames:
      14:00:09:15 14:00:11:00  35 frames
      14:00:11:20 14:00:15:00  80 frames

    FAILED: footage is missing from 4 of 4 edits.

    """
  with_tool(() => {
    expect run_on(list, first_log, "--by-reel", other_logs: [second_log])
      == CommandResult { exit_code: 1, stdout }
  })
}

test "by reel, ranges join through midnight and over skipped labels" with scenarios {
  list = """
    rate 29.97df
    1 A 23:59:58;00 23:59:59;29
    2 A 00:00:00;04 00:00:01;00 dissolve 10
    3 A 00:01:00;02 00:01:01;00
    4 A 00:00:59;00 00:01:00;02
    """
  stdout = """
    Reel A, which is in no log, lacks 148 frames:
      00:00:59;00 00:01:01;00  58 frames
      23:59:58;00 00:00:01;00  90 frames

    FAILED: footage is missing from 4 of 4 edits.

    """
  with_tool(() => {
    expect run_on(list, "rate 29.97df", "--by-reel") == CommandResult { exit_code: 1, stdout }
  })
}

test "by reel, a head handle joins the ranges on both sides of midnight" with scenarios {
  list = """
    rate 29.97df
    1 A 23:59:58;00 00:00:00;00
    2 B 12:00:10;00 12:00:12;00
    3 A 00:00:00;05 00:00:01;00 dissolve 10
    4 A 00:00:59;00 00:01:01;00

    """
  log = "rate 29.97df\nA 23:59:58;00 23:59:59;00\nB 12:00:10;00 12:00:12;05\n"
  stdout = """
    Reel A lacks 118 frames:
      00:00:59;00 00:01:01;00  58 frames
      23:59:59;00 00:00:01;00  60 frames

    FAILED: footage is missing from 3 of 4 edits.

    """
  with_tool(() => {
    expect run_on(list, log, "--by-reel") == CommandResult { exit_code: 1, stdout }
  })
}

test "a reel that lacks the whole day has one range, from midnight" with scenarios {
  list = """
    rate 25
    1 A 02:00:00:00 11:00:00:00
    2 A 10:00:00:00 19:00:00:00
    3 A 18:00:00:00 03:00:00:00
    """
  stdout = """
    Reel A, which is in no log, lacks 2,160,000 frames:
      00:00:00:00 00:00:00:00  2,160,000 frames

    FAILED: footage is missing from 3 of 3 edits.

    """
  with_tool(() => {
    expect run_on(list, "rate 25", "--by-reel") == CommandResult { exit_code: 1, stdout }
  })
}

test "by reel, a joined range may last over 12 hours, or the whole day" with scenarios {
  list = """
    rate 25
    1 A 02:00:00:00 11:00:00:00
    2 A 10:00:00:00 19:00:00:00
    3 A 18:00:00:00 03:00:00:00
    4 B 06:00:00:00 13:00:00:00
    5 B 13:00:00:00 20:00:00:00

    """
  log = "rate 25\nB 06:00:00:00 06:00:00:01\n"
  stdout = """
    Reel A, which is in no log, lacks 2,160,000 frames:
      00:00:00:00 00:00:00:00  2,160,000 frames

    Reel B lacks 1,259,999 frames:
      06:00:00:01 20:00:00:00  1,259,999 frames

    FAILED: footage is missing from 5 of 5 edits.

    """
  with_tool(() => {
    expect run_on(list, log, "--by-reel") == CommandResult { exit_code: 1, stdout }
  })
}

test "by reel, reels that are in no log come in byte order" with scenarios {
  list = """
    rate 29.97df
    1 a1  08:00:00;00 08:00:00;01
    2 B9  08:00:05;00 08:00:45;00
    3 B10 08:00:05;00 08:00:06;00
    4 B9  08:00:05;00 08:00:45;00

    """
  log = "rate 29.97df\n"
  stdout = """
    Reel B10, which is in no log, lacks 30 frames:
      08:00:05;00 08:00:06;00  30 frames

    Reel B9, which is in no log, lacks 1,200 frames:
      08:00:05;00 08:00:45;00  1,200 frames

    Reel a1, which is in no log, lacks 1 frame:
      08:00:00;00 08:00:00;01  1 frame

    FAILED: footage is missing from 4 of 4 edits.

    """
  with_tool(() => {
    expect run_on(list, log, "--by-reel") == CommandResult { exit_code: 1, stdout }
  })
}

test "by reel, reels whose escapes are hidden still have a paragraph each" with scenarios {
  list = "rate 25\n1 A\u{1b} 10:00:00:00 10:00:01:00\n2 A\u{7} 10:00:01:00 10:00:02:00"
  heading = "Reel A\u{fffd}, which is in no log, lacks 25 frames:"
  stdout = """
    {heading}
      10:00:01:00 10:00:02:00  25 frames

    {heading}
      10:00:00:00 10:00:01:00  25 frames

    FAILED: footage is missing from 2 of 2 edits.

    """
  with_tool(() => {
    expect run_on(list, "rate 25", "--by-reel") == CommandResult { exit_code: 1, stdout }
  })
}

test "a CMX list can be reported by reel" with scenarios {
  list = """
    TITLE: REEL 2
    FCM: NON-DROP FRAME
    001 A001 V  C     10:00:10:00 10:00:09:00 01:00:00:00 01:00:01:00
    001 A002 V  D 012 11:00:00:00 11:00:02:00 01:00:01:00 01:00:03:00
    M2  A001 -048.0   10:00:10:00
    002 S014 AA C     10:00:00:00 10:00:03:00 01:00:00:00 01:00:03:00
    003 A002 V  C     11:00:02:00 11:00:02:01 01:00:03:00 01:00:05:00
    M2  A002 000.0    11:00:02:00
    004 BL   V  C     00:00:00:00 00:00:01:00 01:00:05:00 01:00:06:00

    """
  log = """
    rate 24
    A001 10:00:09:00 10:00:20:00
    A002 11:00:00:00 11:00:01:12

    """
  stdout = """
    Reel A001 lacks 47 frames:
      10:00:07:01 10:00:09:00  47 frames

    Reel A002 lacks 13 frames:
      11:00:01:12 11:00:02:01  13 frames

    FAILED: footage is missing from 2 of 3 edits.
    Not checked: 1 sound event.

    """
  with_tool(() => {
    expect run_on(list, log, "--rate 24 --by-reel") == CommandResult { exit_code: 1, stdout }
  })
}

test "a list that passes prints the same by reel" with scenarios {
  list = """
    TITLE: SHORT
    1   A001 V C     10:00:00:00 10:00:02:00 01:00:00:00 01:00:02:00
    001 A002 V D 010 11:00:00:00 11:00:02:00 01:00:02:00 01:00:04:00
    002 S001 A C     10:00:00:00 10:00:04:00 01:00:00:00 01:00:04:00

    """
  log = """
    rate 25
    A001 10:00:00:00 10:00:02:10
    A002 11:00:00:00 11:00:02:00

    """
  stdout = """
    OK: no footage is missing from 1 edit.
    Not checked: 1 sound event.

    """
  with_tool(() => {
    expect run_on(list, log, "--by-reel --rate 25") == CommandResult { stdout }
  })
}

test "a mistake is refused in the same way by reel" with scenarios {
  list = "rate 24\n001 B007 01:00:00:00 01:00:02:00\n002 A001 10:00:00:00 10:00:02:24\n"
  with_tool(() => {
    expect run_on(list, "rate 24\nA001 10:00:00:00 10:00:05:00\n", "--by-reel")
      == refused("cut.edl:3: 10:00:02:24 doesn't exist: frames go up to 23")
    expect run_on(one_edit, "rate 24\nA 10:00:00:00 10:00:01:00", "--by-reel")
      == refused("day.log: reel A is logged at 24, but the list is at 25")
  })
}
