# conform

Checks a film's edit decision list against camera logs, and reports the footage that each edit
lacks. It allows for drop-frame timecode, the handles of dissolves, and reels that run through
midnight. The list may be a plain one, or [CMX 3600](#cmx-3600-lists) from an editing system.

    stet build
    tmp/main examples/night.edl examples/night.log

Name the list first, and then one or more logs. The example prints:

    Edit 001 (line 3) on reel A001 lacks:
      22:15:05;08 22:15:05;12  4 frames of the tail handle

    Edit 003 (line 5) on reel A001 lacks:
      22:29:59;05 22:30:00;00  25 frames of the head handle

    Edit 004 (line 6) on reel B007, which is in no log, lacks:
      01:00:00;00 01:00:02;00  60 frames of the shot

    FAILED: footage is missing from 3 of 4 edits.

It exits with 0 if nothing is missing, and 1 if something is. If the input can't be checked, it says
where and why, and exits with 2. If the report can't be written, it exits with 3.

## By reel

To ask a lab for what's missing, `--by-reel` lists it reel by reel, for either kind of list:

    tmp/main --by-reel examples/night.edl examples/night.log

That prints:

    Reel A001 lacks 29 frames:
      22:15:05;08 22:15:05;12  4 frames
      22:29:59;05 22:30:00;00  25 frames

    Reel B007, which is in no log, lacks 60 frames:
      01:00:00;00 01:00:02;00  60 frames

    FAILED: footage is missing from 3 of 4 edits.

- **Reels** come in order of name, byte by byte, so `B10` is before `B9`, and both are before `a1`.
- **A reel's ranges** are those that its edits lack, shots and handles alike, sorted by IN. Ranges
  that overlap or touch become one, so no frame is listed twice. The heading's count is their sum.
- **Through midnight,** ranges join too. Such a range has its OUT before its IN, and comes last.
- **A joined range** may last 12 hours or more. A whole day runs from midnight to midnight.
- **The verdict,** any `Not checked` line, the refusals and the exit code are the same as without it.

## The files

A plain list has a row of `EDIT REEL IN OUT` for each shot, in order, and then any transition:

    rate 29.97df
    # edit  reel  in           out          transition from the shot before
    001     A001  22:14:55;00  22:15:05;00
    002     A002  23:59:58;00  00:00:06;00  dissolve 24
    003     A001  22:30:00;05  22:30:04;00  dissolve 30 end
    004     B007  01:00:00;00  01:00:02;00  cut

A log has a row of `REEL IN OUT` for each recording, in any order. A reel may be in several logs.

    rate 29.97df
    # reel  in           out
    A001    22:14:00;02  22:15:00;02  # no gap here: 22:15:00;00 and ;01 don't exist
    A001    22:15:00;02  22:15:05;08
    A001    22:30:00;00  22:31:30;00
    A002    23:58:00;02  00:03:00;02  # through midnight

- Both are UTF-8, with spaces or tabs between words. A word that starts with `#` begins a comment,
  so don't give an edit a name like `#2`: its row wouldn't be checked.
- **Lines** end in LF, CR LF or CR, and may start with a byte-order mark. A line with another kind
  of break in it, a mark further in, or a zero byte, is refused, even if that's in a comment.
- **The rate** comes first: `23.976`, `24`, `25`, `29.97`, `29.97df`, `30`, `48`, `50`, `59.94`,
  `59.94df` or `60`. Those with `df` are drop-frame, and `59.94df` skips labels 00 to 03. A reel that
  the list uses has to be logged at the list's rate. A file has one rate, but may repeat its rate
  line, so logs can be joined end to end if each ends with a line break. `--rate` is optional with a
  plain list, and has to match it.
- **Timecodes** are `HH:MM:SS:FF`. Drop-frame may also be written `HH:MM:SS;FF` or `HH;MM;SS;FF`.
- **OUT is the frame after the last,** in lists, logs and the report. So entries are back to back
  when one's OUT is the other's IN.
- **An OUT before its IN** runs through midnight.
- **A range lasts less than 12 hours.** Otherwise IN and OUT were probably swapped, and the row is
  refused. Log a longer recording as back-to-back entries.

## Transitions and handles

In a plain list, a transition goes on the row of the shot that it leads into. IN and OUT are the cut
points, and the handles follow from the transition's length in frames, and where it sits on the cut.

| Transition | Head handle, before this shot's IN | Tail handle, from the previous shot's OUT |
|-|-|-|
| nothing, or `cut` | none | none |
| `dissolve 24`, or `dissolve 24 center` | 12 | 12 |
| `dissolve 25` | 12 | 13 |
| `dissolve 24 start` | none | 24 |
| `dissolve 24 end` | 24 | none |

`wipe` may stand in place of `dissolve`. A shot has to be long enough for the transitions at its two
ends. For black, or anything else that no camera recorded, give it a reel name and a row in a log.

## CMX 3600 lists

A list is CMX if its first line that isn't blank starts with `TITLE:`:

    TITLE: NIGHT
    FCM: DROP FRAME
    001  A001  V   C      22:14:55;00 22:15:05;00 01:00:00;00 01:00:09;28
    001  A002  V   D 024  23:59:58;00 00:00:06;02 01:00:09;28 01:00:18;00
    * TO CLIP NAME: 12A-3
    002  S014  AA  C      22:14:55;00 22:15:13;02 01:00:00;00 01:00:18;00
    003  A001  V   C      22:30:01;00 22:29:59;00 01:00:18;00 01:00:19;00
    M2   A001  -060.0     22:30:01;00
    004  BL    V   C      00:00:00;00 00:00:02;00 01:00:19;00 01:00:21;00

It doesn't state its rate, so it needs `--rate`, with any of the rates above:

    tmp/main --rate 29.97df examples/night_cmx.edl examples/night.log

That prints:

    Edit 001 (line 3) on reel A001 lacks:
      22:15:05;08 22:15:05;24  16 frames of the tail handle

    Edit 003 (line 7) on reel A001 lacks:
      22:29:59;01 22:30:00;00  29 frames of the shot

    FAILED: footage is missing from 2 of 3 edits.
    Not checked: 1 sound event.

Each line that lacks footage gets a paragraph. Its ranges read forwards even in a reversed shot, and
the shot's come before the handle's. Each picture event counts as one edit, black included.

- **An event line** is `NUMBER REEL TRACK KIND SOURCE-IN SOURCE-OUT RECORD-IN RECORD-OUT`. NUMBER is
  digits, and may repeat. KIND is `C` for a cut, `D LENGTH` for a dissolve, or `W001 LENGTH`, with
  any three digits, for a wipe.
- **Tracks** `V`, `B`, `A/V`, `A2/V` and `AA/V` are picture, and `A`, `A2`, `A3`, `A4`, `AA` and
  `NONE` are sound. Sound is only counted, and picture on reel `BL` or `BLACK` is black. Neither
  needs footage or uses its reel, and their source points need only be valid timecodes.
- **A dissolve or wipe** makes one event with the event line before it. That has to be a `C` with the
  same number and track, whose RECORD-OUT is this RECORD-IN. It plays on for LENGTH more frames,
  which are its tail handle, and it's the only kind of line that may have no record frames. The
  second line needs no head handle. LENGTH is from 1 to the second line's record length.
- **Without a speed,** a checked line's source and record lengths have to be equal.
- **`M2 REEL SPEED SOURCE-IN`** matches each line above it with that reel and SOURCE-IN, in the
  latest run of event lines that share a number. It's refused if there's none. SPEED is in frames a
  second, like `048.0`, `-024.0` or `0`: up to four digits, with an optional minus and up to three
  decimals.
- **At a speed,** SOURCE-OUT need only be a valid timecode. Playing T record frames uses
  T × |SPEED| ÷ NORMAL source frames, rounded up, and at least one unless T is 0. NORMAL is
  [given below](#what-a-list-cant-settle). The frames start with SOURCE-IN, and run backwards if
  SPEED is negative. The shot is what the record length uses, and the tail handle is what playing
  LENGTH longer adds. Together they have to last under 12 hours.
- **`FCM: DROP FRAME`** or **`FCM: NON-DROP FRAME`** has to agree with the rate, each time.
- **Ignored** are blank lines, and those that start with `TITLE:`, `*`, `>>>`, `AUD` or
  `EFFECTS NAME IS`. `#` starts no comment.
- **Any other line is refused,** including keys and `SPLIT:`, and so is a list with no picture event.
  The rules above for line breaks, timecodes, ranges and logs still apply.

### What a list can't settle

An `M2` doesn't say which of the lines that it matches is meant, or which rate its SPEED counts in.
A list can't settle those itself, so these rules do:

- **A lone `M2`** serves each line that it matches. It may serve several only if all four of their
  timecodes are the same. Otherwise it's refused, and each line needs its own `M2`.
- **Several `M2` lines** for one run, reel and SOURCE-IN go to their lines in order, one each. There
  must be just as many as the last of them matches, and each must be below the line that it serves.
  Otherwise the list is refused, at one of those `M2` lines.
- **NORMAL** is the labels per second (30 at 29.97) if SPEED is a whole number of tenths. Otherwise
  it's the rate as it's named, such as 23.976, 29.97 or 59.94, drop-frame or not. So at 23.976,
  `047.952`, `048.0` and `048.000` are all exactly double.

## What's proved, and what's tested

Proved, from the text of the files to the exit code:
- **The answer.** A check that exits with 0 prints only the OK line and any count of sound events,
  and every frame that the list needs, handles included, is in a log's row for that reel. One that
  exits with 1 lacks a frame. That holds for both kinds of list, and for entries in any order, back
  to back, overlapping or through midnight.
- **No row is skipped.** Every log that's named is read. Each row of a plain list or a log becomes
  one edit or recording, with the reel, range and transition that its words name. In a CMX list, a
  line that starts with a digit is checked, is black, is sound, or is refused.
- **Bad files.** A list or a log that breaks the formats above is refused, and each format's reader
  accepts every file that follows it. If a line is blamed because it can't be read, it really is
  wrong, provided that the file is CMX or opens with a rate. A recording of up to 12 hours is refused
  if its IN and OUT are swapped, even if it runs through midnight. If you give `--rate`, the list is
  never checked at any other. A list or a log with a zero byte in it is always refused.
- **The report** lists exactly the frames that an edit needs and that no entry for its reel has. Each
  gap has a line, with the right timecodes, count and part (head handle, shot or tail handle). A
  part's gaps are in order and never touch.
- **The report by reel** has a paragraph for a reel exactly when an edit lacks footage from it, once
  each and in byte order. Its ranges have every frame that those edits lack, and none that's logged
  or that no edit needs. They're sorted by IN, and never overlap or touch, even through midnight.
  The heading's count is their sum. The lines after the paragraphs, and whether a check exits with 0
  or 1, are the same as by edit.
- **Reels.** A reel is found to be in no log exactly when no log has a row for it. Logs are refused
  for their rate exactly when one at another rate has a reel that the list uses.
- **Transitions in a plain list.** The two handles add up to the length, and are split as the
  alignment says. If two neighboring edits pass, both pictures exist for every frame of the blend.
- **CMX blends and speeds.** Each line gets the speed, shot and tail handle that the rules above give
  it, and edits and sound events are counted by those rules. Every source frame that a picture line
  puts on screen is checked, to the end of any blend out of it, unless the line is black. A line with
  no speed needs the same frames as a plain row for the same shot, if that row's transitions start on
  their cuts. One `M2` never gives its speed to two lines whose timecodes differ. A line whose speed
  is the rate itself, by name or in labels per second, needs the same frames as with no speed.
- **Timecodes.** One timecode and the next are exactly one frame apart, over skipped labels and
  midnight too. No frame is ever given a skipped label. At 29.97df those are 00 and 01 at the start
  of each minute, except every tenth.
- **No input** makes the program's own code overflow, or index out of range.

Where the proofs stop:
- They're about runs that finish, so not one that runs out of memory. They trust Stet's libraries,
  and don't cover `--help`, which also exits with 0.
- They believe the files. A timecode that's wrong but well written can't be noticed, nor can a
  swapped recording of more than 12 hours, and a row that starts with `#` is a comment. A list that
  was cut short is checked as it stands if what's left is well written, so it may pass.

Only tested:
- Reading the command line, and that the command as a whole accepts good files. It should refuse only
  those that it can't read, that break the formats, or that are at the wrong rate.
- That `--by-reel` leaves the refusals as they are, and that a whole day starts at midnight.
- Telling which kind a list is, which CMX tracks are picture, and that leading zeros don't change an
  event's number. The proofs take those from the code.
- Which line is blamed when CMX lines don't fit together, or a source has the wrong length.
- That a whole cut, with transitions of any alignment, lacks the same frames in either kind of list.
- Splitting text into lines. The proofs do that by the same library calls as the code, so a test
  compares it with a model that reads a byte at a time. Which other characters count as breaks is
  tested against Unicode's tables, and joined logs against the same logs apart.
- That the heading above an edit's gaps names the right edit, line and reel, and says whether the
  reel is in no log.
- The wording of refusals, the file and line that they print, and that a file's first unreadable line
  is the one that's shown, unless it has a byte that's zero or isn't UTF-8. The line of such a byte
  is tested at each place in each kind of file.
- That each rate's name, such as `29.97df`, selects that rate. At rates other than 29.97df, how many
  labels a second has, and how many are skipped.
- Whole reports, by edit and by reel, against two models, at all 11 rates. One ticks through labels
  at any time of day, and the other takes ranges of many hours. The first also plays CMX lists a
  frame at a time. The examples above are tests too.
- Size. A script checks 100,000 edits against a million log entries, which takes under a second and
  about 200 MB. Another checks 100,000 CMX dissolves with speeds, in about the same, and then
  100,000 lines with one source and an `M2` each. A third reports by reel on 300,000 edits that all
  lack footage, from 100,001 reels.
