// Runs the command on CMX lists. The rules for speeds have their tests in cmx_speeds.tests.
import server/scenarios { CommandResult }
import /src/main { one_edit, refused, run_on, ten_minutes, two_seconds, with_tool }

test "a CMX list with fades, a dissolve and sound passes" with scenarios {
  list = """
    TITLE: REEL 1 LOCKED #3
    FCM: NON-DROP FRAME

    001  BL       V     C        00:00:00:00 00:00:00:00 01:00:00:00 01:00:00:00
    001  A001     V     D    024 10:00:00:00 10:00:05:00 01:00:00:00 01:00:05:00
    EFFECTS NAME IS CROSS DISSOLVE
    * TO CLIP NAME: 12A-3

    002  S014     AA    C        10:00:00:00 10:00:09:00 01:00:00:00 01:00:09:00
    AUD  3    4

    003  A001     V     C        10:00:05:00 10:00:05:00 01:00:05:00 01:00:05:00
    003  A002     V     D    012 11:30:00:00 11:30:04:00 01:00:05:00 01:00:09:00

    004  A002     V     C        11:30:04:00 11:30:04:00 01:00:09:00 01:00:09:00
    004  BLACK    V     D    024 00:00:00:00 00:00:01:00 01:00:09:00 01:00:10:00
    >>> SOURCE A001 A001 060a2b34

    """
  log = """
    rate 24
    A001 10:00:00:00 10:00:05:12
    A002 11:30:00:00 11:30:05:00

    """
  stdout = """
    OK: no footage is missing from 3 edits.
    Not checked: 1 sound event.

    """
  with_tool(() => {
    expect run_on(list.replace("\n", "\r\n"), log, "--rate 24") == CommandResult { stdout }
  })
}

test "both lines of a wipe get a paragraph, and count as one edit" with scenarios {
  list = """
    TITLE: NIGHT
    FCM: DROP FRAME
    001  A001  AA/V  C        22:14:50:00 22:14:59:20 01:00:00:00 01:00:09:20
    002  A001  AA/V  C        22:14:59:20 22:14:59:20 01:00:09:20 01:00:09:20
    002  A002  AA/V  W001 020 23;59;58;00 00;00;02;00 01;00;09;20 01;00;13;20
    003  B007  B     C        05:00:00;00 05:00:01;00 01:00:13;20 01:00:14;20

    """
  log = """
    rate 29.97df
    A001 22;14;00;02 22;15;00;06
    A002 23:59:00;02 00:00:01;15

    """
  stdout = """
    Edit 002 (line 4) on reel A001 lacks:
      22:15:00;06 22:15:00;12  6 frames of the tail handle

    Edit 002 (line 5) on reel A002 lacks:
      00:00:01;15 00:00:02;00  15 frames of the shot

    Edit 003 (line 6) on reel B007, which is in no log, lacks:
      05:00:00;00 05:00:01;00  30 frames of the shot

    FAILED: footage is missing from 2 of 3 edits.

    """
  with_tool(() => {
    expect run_on(list, log, "--rate 29.97df") == CommandResult { exit_code: 1, stdout }
  })
}

test "a dissolve whose first line was lost is refused" with scenarios {
  list = """
    TITLE: LOST FIRST LINE
    001  A001  V  C  10:00:00:00 10:00:02:00 01:00:00:00 01:00:02:00
    * FROM CLIP NAME: 4B-1
    002  A001  V  D 012  10:01:00:00 10:01:02:00 01:00:02:00 01:00:04:00
    """
  with_tool(() => {
    expect run_on(list, ten_minutes, "--rate 24") == refused(
      "cut.edl:4: a dissolve or wipe has to follow a C with its number and track, whose "
        + "RECORD-OUT is its RECORD-IN"
    )
  })
}

test "black and sound use no reel, so it may be logged at another rate" with scenarios {
  points = "10:00:00:00 10:00:02:00 01:00:00:00 01:00:02:00"
  list = "TITLE:\n1 BL V C {points}\n2 A001 A C {points}\n"
  log = "{ten_minutes}BL 10:00:00:00 10:10:00:00"
  stdout = "OK: no footage is missing from 1 edit.\nNot checked: 1 sound event.\n"
  with_tool(() => {
    expect run_on(list, log, "--rate 25") == CommandResult { stdout }
    expect run_on("{list}3 A001 V C {points}", log, "--rate 25")
      == refused("day.log: reel A001 is logged at 24, but the list is at 25")
  })
}

test "a CMX list needs --rate, and has to agree with it" with scenarios {
  event = "001  A001  V  C  10:00:00:00 10:00:02:00 01:00:00:00 01:00:02:00\n"
  with_tool(() => {
    expect run_on("TITLE: ONE\n{event}", ten_minutes, "--rate 24")
      == CommandResult { stdout: "OK: no footage is missing from 1 edit.\n" }
    expect run_on("TITLE: NO RATE\n{event}", ten_minutes)
      == refused("cut.edl: a CMX list needs a rate, as in --rate 24")
    log = "rate 29.97\nA001 10:00:00:00 10:10:00:00\n"
    expect run_on("TITLE: WRONG COUNT\nFCM: DROP FRAME\n{event}", log, "--rate 29.97")
      == refused("cut.edl:2: the list is DROP FRAME, but --rate is 29.97")
  })
}

const rate_first = "expected the rate first, as in 'rate 29.97df'"
const rate_or_title = "{rate_first}, but a CMX list has to start with TITLE:"

test "a CMX list with no title is told that it needs one" with scenarios {
  list = "FCM: NON-DROP FRAME\n1 A V C 10:00:00:00 10:00:02:00 01:00:00:00 01:00:02:00\n"
  with_tool(() => {
    expect run_on(list, two_seconds, "--rate 24") == refused("cut.edl:1: {rate_or_title}")
  })
}

test "a list that opens with no rate or title is told of TITLE:, and a log isn't" with scenarios {
  (above, line) = each(("", 1), ("\u{feff}\r\n# cut 3\r", 3))
  first = each(
    "* FROM CLIP NAME: X",
    "title: X",
    "TITLE X",
    "1 A V C 10:00:00:00 10:00:02:00 01:00:00:00 01:00:02:00",
    "1 A 10:00:00:00 10:00:02:00",
    "A 10:00:00:00 10:00:02:00",
  )
  text = "{above}{first}\nTITLE: X\nrate 24\n"
  with_tool(() => {
    expect run_on(text, two_seconds) == refused("cut.edl:{line}: {rate_or_title}")
    expect run_on(text, two_seconds, "--rate 24") == refused("cut.edl:{line}: {rate_or_title}")
    expect run_on(one_edit, text) == refused("day.log:{line}: {rate_first}")
  })
}

test "README.md's limits on 299.7, BL, reversed shots and reel #7 hold" with scenarios {
  list = """
    TITLE: LIMITS
    1 A  V C 10:00:00:00 10:01:40:00 01:00:00:00 01:00:10:00
    M2 A 299.7 10:00:00:00
    2 BL V C 10:00:00:00 10:00:02:00 01:00:10:00 01:00:12:00
    3 B  V C 11:00:01:29 11:00:03:29 01:00:12:00 01:00:14:00
    M2 B -030.0 11:00:01:29
    4 #7 V C 12:00:00:00 12:00:01:00 01:00:14:00 01:00:15:00

    """
  log = """
    rate 29.97
    A 10:00:00:00 10:01:39:26
    BL 03:00:00:00 03:00:01:00
    B 11:00:00:00 11:00:02:00
    #7 12:00:00:00 12:00:01:00

    """
  stdout = """
    Edit 1 (line 2) on reel A lacks:
      10:01:39:26 10:01:39:27  1 frame of the shot

    Edit 4 (line 7) on reel #7, which is in no log, lacks:
      12:00:00:00 12:00:01:00  30 frames of the shot

    FAILED: footage is missing from 2 of 4 edits.

    """
  with_tool(() => {
    expect run_on(list, log, "--rate 29.97") == CommandResult { exit_code: 1, stdout }
  })
}
