// Runs the command on CMX lists whose shots change speed.
import server/scenarios { CommandResult }
import /src/main { refused, run_on, ten_minutes, two_seconds, with_tool }

test "fast, slow and frozen shots need the frames that they play" with scenarios {
  list = """
    TITLE: SPEEDS
    001  A001  V  C  10:00:00:00 10:00:02:00 01:00:00:00 01:00:02:00
    001  A001  A  C  10:00:00:00 10:00:02:00 01:00:00:00 01:00:02:00
    M2   A001  048.0  10:00:00:00
    002  A001  V  C  10:00:02:12 10:00:03:13 01:00:02:00 01:00:03:01
    M2   A001  012.0  10:00:02:12
    003  A001  V  C  10:00:02:23 10:00:03:00 01:00:03:01 01:00:08:01
    M2   A001  000.0  10:00:02:23
    004  S002  A2 C  09:00:00:00 09:00:05:00 01:00:03:01 01:00:08:01

    """
  log = """
    rate 23.976
    A001 10:00:00:00 10:00:03:00

    """
  stdout = """
    Edit 001 (line 2) on reel A001 lacks:
      10:00:03:00 10:00:04:00  24 frames of the shot

    Edit 002 (line 5) on reel A001 lacks:
      10:00:03:00 10:00:03:01  1 frame of the shot

    FAILED: footage is missing from 2 of 3 edits.
    Not checked: 2 sound events.

    """
  with_tool(() => {
    expect run_on(list, log, "--rate 23.976") == CommandResult { exit_code: 1, stdout }
  })
}

test "a reversed shot's gaps read forwards, before its handle's" with scenarios {
  list = """
    TITLE: REVERSE
    FCM: NON-DROP FRAME
    001  A001  V  C      00:00:01:00 23:59:59:00 10:00:00:00 10:00:01:00
    001  A002  V  D 010  12:00:00:00 12:00:02:00 10:00:01:00 10:00:03:00
    M2   A001  -050.0  00:00:01:00

    """
  log = """
    rate 25
    A001 23:59:58:10 00:00:01:00
    A002 12:00:00:00 12:00:02:00

    """
  stdout = """
    Edit 001 (line 3) on reel A001 lacks:
      00:00:01:00 00:00:01:01  1 frame of the shot
      23:59:58:06 23:59:58:10  4 frames of the tail handle

    FAILED: footage is missing from 1 of 1 edit.

    """
  with_tool(() => {
    expect run_on(list, log, "--rate 25") == CommandResult { exit_code: 1, stdout }
  })
}

test "a speed at the true rate loses no frames" with scenarios {
  list = """
    TITLE: X
    1 A V C 10:00:00:00 10:01:00:00 01:00:00:00 01:01:00:00
    M2 A 023.976 10:00:00:00
    2 B V C 11:00:00:00 11:02:00:00 01:01:00:00 01:02:00:00
    M2 B 047.952 11:00:00:00
    3 C V C 12:00:00:00 12:02:00:00 01:02:00:00 01:03:00:00
    M2 C 048.000 12:00:00:00

    """
  log = """
    rate 23.976
    A 10:00:00:00 10:00:59:23
    B 11:00:00:00 11:01:59:22
    C 12:00:00:00 12:02:00:00

    """
  stdout = """
    Edit 1 (line 2) on reel A lacks:
      10:00:59:23 10:01:00:00  1 frame of the shot

    Edit 2 (line 4) on reel B lacks:
      11:01:59:22 11:02:00:00  2 frames of the shot

    FAILED: footage is missing from 2 of 3 edits.

    """
  with_tool(() => {
    expect run_on(list, log, "--rate 23.976") == CommandResult { exit_code: 1, stdout }
  })
}

test "a reversed shot at the true rate loses no frames under a dissolve" with scenarios {
  list = """
    TITLE: X
    1 A V C     10:00:50;00 10:00:10;00 01:00:00;00 01:00:40;00
    1 B V D 030 11:00:00;00 11:00:02;00 01:00:40;00 01:00:42;00
    M2 A -029.97 10:00:50;00

    """
  log = "rate 29.97df\nA 10:00:09;02 10:00:55;00\nB 11:00:00;00 11:00:02;00\n"
  stdout = """
    Edit 1 (line 2) on reel A lacks:
      10:00:09;01 10:00:09;02  1 frame of the tail handle

    FAILED: footage is missing from 1 of 1 edit.

    """
  with_tool(() => {
    expect run_on(list, log, "--rate 29.97df") == CommandResult { exit_code: 1, stdout }
  })
}

test "an event whose M2 line was lost is refused" with scenarios {
  list = """
    TITLE: LOST SPEED
    001  A001  V  C  10:00:00:00 10:00:02:00 01:00:00:00 01:00:02:00
    002  A001  V  C  10:01:00:00 10:01:04:00 01:00:02:00 01:00:04:00
    """
  with_tool(() => {
    expect run_on(list, ten_minutes, "--rate 24") == refused(
      "cut.edl:3: the source has 96 frames, but the record has 48, and no M2 gives a speed"
    )
  })
}

test "a dissolve into a freeze of the same frame is checked" with scenarios {
  list = """
    TITLE: X
    1 A V C     10:00:01:23 10:00:01:23 01:00:00:00 01:00:00:00
    1 A V D 012 10:00:01:23 10:00:02:00 01:00:00:00 01:00:02:00
    M2 A 024.0 10:00:01:23
    M2 A 000.0 10:00:01:23

    """
  stdout = """
    Edit 1 (line 2) on reel A lacks:
      10:00:02:00 10:00:02:11  11 frames of the tail handle

    FAILED: footage is missing from 1 of 1 edit.

    """
  with_tool(() => {
    expect run_on(list, two_seconds, "--rate 24") == CommandResult { exit_code: 1, stdout }
  })
}

const picture_and_shorter_sound = """
  TITLE: X
  1 A V C 10:00:00:00 10:00:04:00 01:00:00:00 01:00:04:00
  1 A A C 10:00:00:00 10:00:02:00 01:00:00:00 01:00:04:00

  """

test "a speed for the sound can't hide missing picture" with scenarios {
  with_tool(() => {
    expect run_on("{picture_and_shorter_sound}M2 A 012.0 10:00:00:00\n", two_seconds, "--rate 24")
      == refused(
        "cut.edl:4: lines 2 and 3 both match, and their timecodes differ: each line needs its "
          + "own M2"
      )
  })
}

test "the picture and the sound may each have a speed" with scenarios {
  list = "{picture_and_shorter_sound}M2 A 024.0 10:00:00:00\nM2 A 012.0 10:00:00:00\n"
  stdout = """
    Edit 1 (line 2) on reel A lacks:
      10:00:02:00 10:00:04:00  48 frames of the shot

    FAILED: footage is missing from 1 of 1 edit.
    Not checked: 1 sound event.

    """
  with_tool(() => {
    expect run_on(list, two_seconds, "--rate 24") == CommandResult { exit_code: 1, stdout }
  })
}

test "too few M2 lines for one source are refused at the last of them" with scenarios {
  list = """
    TITLE: TOO FEW
    1 A V  C 10:00:00:00 10:00:02:00 01:00:00:00 01:00:02:00
    M2 A 012.0 10:00:00:00
    1 A A  C 10:00:00:00 10:00:02:00 01:00:00:00 01:00:02:00
    1 A A2 C 10:00:00:00 10:00:02:00 01:00:00:00 01:00:02:00
    M2 A 012.0 10:00:00:00

    """
  with_tool(() => {
    expect run_on(list, two_seconds, "--rate 24") == refused(
      "cut.edl:6: this M2 matches 3 lines, which have only 2 between them: each line needs its "
        + "own M2"
    )
  })
}
