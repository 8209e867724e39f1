# conform

Before a film's final assembly, `conform` checks that all of its footage exists. It compares the
edit decision list with the camera logs, and reports the frames that each edit lacks. It allows for
drop-frame timecode, dissolves, changes of speed, and reels that run through midnight.

## Check a list

You need a list, and one or more logs. Most editing systems export a
[CMX 3600 list](#cmx-3600-lists), such as `examples/night_cmx.edl`:

    TITLE: NIGHT
    FCM: DROP FRAME
    001  A001  V   C      22:14:55;00 22:15:05;00 01:00:00;00 01:00:09;28
    001  A002  V   D 024  23:59:58;00 00:00:06;02 01:00:09;28 01:00:18;00
    * TO CLIP NAME: 12A-3
    002  S014  AA  C      22:14:55;00 22:15:13;02 01:00:00;00 01:00:18;00
    003  A001  V   C      22:30:01;00 22:29:59;00 01:00:18;00 01:00:19;00
    M2   A001  -060.0     22:30:01;00
    004  BL    V   C      00:00:00;00 00:00:02;00 01:00:19;00 01:00:21;00

A [camera log](#camera-logs) says what was recorded on each reel, as `examples/night.log` does:

    rate 29.97df
    # reel  in           out
    A001    22:14:00;02  22:15:00;02  # no gap here: 22:15:00;00 and ;01 don't exist
    A001    22:15:00;02  22:15:05;08
    A001    22:30:00;00  22:31:30;00
    A002    23:58:00;02  00:03:00;02  # through midnight

Build the program in this folder, and give it the list and then the logs. A CMX list doesn't state
its frame rate, so give that with `--rate`:

    stet build
    tmp/main --rate 29.97df examples/night_cmx.edl examples/night.log

That prints:

    Edit 001 (line 3) on reel A001 lacks:
      22:15:05;08 22:15:05;24  16 frames of the tail handle

    Edit 003 (line 7) on reel A001 lacks:
      22:29:59;01 22:30:00;00  29 frames of the shot

    FAILED: footage is missing from 2 of 3 edits.
    Not checked: 1 sound event.

Each line of the list that lacks footage gets a paragraph. A handle is the extra footage that a
dissolve needs beyond the cut, either before the shot (its head) or after it (its tail).

The program exits with 0 if nothing is missing, and with 1 if something is. If the input can't be
checked, it says where and why, and exits with 2. If the report can't be written, it exits with 3.

If you have no CMX list, you can write a [plain list](#plain-lists) by hand. To ask a lab for what's
missing, have it [listed by reel](#the-report-by-reel). Before you rely on an OK, read the
[limits](#limits) and [what's proved](#whats-proved-and-whats-only-tested).

## Rates, timecodes and lines

These rules hold for logs and for both kinds of list.

- **The rate** is `23.976`, `24`, `25`, `29.97`, `29.97df`, `30`, `48`, `50`, `59.94`, `59.94df` or
  `60`. Those with `df` are drop-frame, and `59.94df` skips labels 00 to 03.
- **Timecodes** are `HH:MM:SS:FF`. Drop-frame may also be written `HH:MM:SS;FF` or `HH;MM;SS;FF`.
- **OUT is the frame after the last,** in the report too. So two ranges are back to back when one's
  OUT is the other's IN. A range whose OUT is before its IN runs through midnight.
- **A range lasts less than 12 hours.** Otherwise IN and OUT were probably swapped, and the line is
  refused. Log a longer recording as back-to-back entries.
- **Files** are UTF-8, with spaces or tabs between words.
- **Lines** end in LF, CR LF or CR, and may start with a byte-order mark. A line with another kind
  of break in it, a mark further in, or a zero byte, is refused, even if that's in a comment.

## Camera logs

A log starts with a line such as `rate 24`. Then it has a row of `REEL IN OUT` for each recording,
in any order. A word that starts with `#` begins a comment.

A reel may be in several logs, and one that the list uses has to be logged at the list's rate. A
file has one rate, but may repeat its rate line, so logs can be joined end to end if each ends with
a line break.

## CMX 3600 lists

A list is CMX if its first line that isn't blank starts with `TITLE:`.

- **An event line** is `NUMBER REEL TRACK KIND SOURCE-IN SOURCE-OUT RECORD-IN RECORD-OUT`. NUMBER is
  digits, and may repeat. KIND is `C` for a cut, `D LENGTH` for a dissolve, or `W001 LENGTH`, with
  any three digits, for a wipe.
- **Tracks** `V`, `B`, `A/V`, `A2/V` and `AA/V` are picture, and `A`, `A2`, `A3`, `A4`, `AA` and
  `NONE` are sound. Sound is only counted, and picture on reel `BL` or `BLACK` is black. Neither
  needs footage or uses its reel, and their source points need only be valid timecodes. Each picture
  event counts as one edit, black included.
- **A dissolve or wipe** makes one event with the event line before it. That has to be a `C` with
  the same number and track, whose RECORD-OUT is this RECORD-IN. It plays on for LENGTH more frames,
  which are its tail handle, and it's the only kind of line that may have no record frames. The
  second line needs no head handle. LENGTH is from 1 to the second line's record length.
- **`FCM: DROP FRAME`** or **`FCM: NON-DROP FRAME`** has to agree with the rate, each time.
- **An `M2` line** gives a [speed](#speeds).
- **Some lines are ignored:** blank ones, and those that start with `TITLE:`, `*`, `>>>`, `AUD` or
  `EFFECTS NAME IS`. Here `#` starts no comment.
- **Any other line is refused,** including keys and `SPLIT:`, and so is a list with no picture
  event.

### Speeds

A line that needs footage and has no speed must have source and record ranges of the same length.
The line `M2 REEL SPEED SOURCE-IN` gives a speed. SPEED is in frames a second, like `048.0`,
`-024.0` or `0`. It has up to four digits, with an optional minus and up to three decimals.

**Which line gets the speed.** An `M2` matches each event line above it that has its reel and
SOURCE-IN, in the latest run of event lines that share a number. Black and sound lines match like
any other. The `M2` is refused if it matches none.

- A lone `M2` serves each line that it matches. It may serve several only if all four of their
  timecodes are the same. Otherwise it's refused, and each line needs its own `M2`.
- Several `M2` lines for one run, reel and SOURCE-IN go to their lines in order, one each. There
  must be just as many as the last of them matches, and each must be below the line that it serves.
  Otherwise the list is refused, at one of those `M2` lines.
- An event line below the last `M2` for its run, reel and SOURCE-IN has no speed.

**Which frames it plays.** Playing T record frames uses T × |SPEED| ÷ NORMAL source frames, rounded
up, and at least one unless T is 0.

- NORMAL is the labels per second (30 at 29.97) if SPEED is a whole number of tenths. Otherwise it's
  the rate as it's named, such as 23.976, 29.97 or 59.94, drop-frame or not. So at 23.976,
  `047.952`, `048.0` and `048.000` are all exactly double.
- The frames start with SOURCE-IN, and run backwards if SPEED is negative. SOURCE-OUT need only be a
  valid timecode. In the report, a reversed shot's ranges still read forwards, and come before its
  handle's.
- The shot is what the record length uses, and the tail handle is what playing LENGTH longer adds.
  Together they have to last under 12 hours. That limit is only for a line that has a speed and
  needs footage.

## Plain lists

A plain list has a rate line and comments, as a log does. Then it has a row of `EDIT REEL IN OUT`
for each shot, in order, followed by any transition. This is `examples/night.edl`:

    rate 29.97df
    # edit  reel  in           out          transition from the shot before
    001     A001  22:14:55;00  22:15:05;00
    002     A002  23:59:58;00  00:00:06;00  dissolve 24
    003     A001  22:30:00;05  22:30:04;00  dissolve 30 end
    004     B007  01:00:00;00  01:00:02;00  cut

You can leave out `--rate`. If you give it, it has to be the list's own.

    tmp/main examples/night.edl examples/night.log

That prints:

    Edit 001 (line 3) on reel A001 lacks:
      22:15:05;08 22:15:05;12  4 frames of the tail handle

    Edit 003 (line 5) on reel A001 lacks:
      22:29:59;05 22:30:00;00  25 frames of the head handle

    Edit 004 (line 6) on reel B007, which is in no log, lacks:
      01:00:00;00 01:00:02;00  60 frames of the shot

    FAILED: footage is missing from 3 of 4 edits.

A transition goes on the row of the shot that it leads into. IN and OUT are the cut points, and the
handles follow from the transition's length in frames, and where it sits on the cut.

| Transition | Head handle, before this shot's IN | Tail handle, from the previous shot's OUT |
|-|-|-|
| nothing, or `cut` | none | none |
| `dissolve 24`, or `dissolve 24 center` | 12 | 12 |
| `dissolve 25` | 12 | 13 |
| `dissolve 24 start` | none | 24 |
| `dissolve 24 end` | 24 | none |

`wipe` may stand in place of `dissolve`. A shot has to be long enough for the transitions at its two
ends. For black, or anything else that no camera recorded, give it a reel name and a row in a log.

## The report by reel

To ask a lab for what's missing, `--by-reel` lists it reel by reel, for either kind of list:

    tmp/main --by-reel examples/night.edl examples/night.log

That prints:

    Reel A001 lacks 29 frames:
      22:15:05;08 22:15:05;12  4 frames
      22:29:59;05 22:30:00;00  25 frames

    Reel B007, which is in no log, lacks 60 frames:
      01:00:00;00 01:00:02;00  60 frames

    FAILED: footage is missing from 3 of 4 edits.

- **Reels** come in order of name, byte by byte, so `B10` is before `B9`, and both are before `a1`.
- **A reel's ranges** are those that its edits lack, shots and handles alike, sorted by IN. Ranges
  that overlap or touch become one, so no frame is listed twice. The heading's count is their sum.
- **Through midnight,** ranges join too. Such a range has its OUT before its IN, and comes last.
- **A joined range** may last 12 hours or more. A whole day runs from midnight to midnight.
- **The verdict,** any `Not checked` line, the refusals and the exit code are the same as by edit.

## Limits

In these cases the program can print OK although footage is missing:

- **It believes the files.** It can't notice a timecode that's wrong but well written, or a
  recording of more than 12 hours whose IN and OUT are swapped. A list that was cut short is checked
  as it stands, if what's left is well written.
- **A plain list's row that starts with `#` is a comment,** so an edit named `#2` isn't checked.
- **`BL` and `BLACK` are black in a CMX list,** even if a log has rows for them. So a camera reel
  with one of those names is never checked there.
- **A reversed shot runs back from SOURCE-IN,** whatever its SOURCE-OUT is. If your editing system
  writes the lower end first, the wrong frames are checked.
- **A SPEED of `299.7` is a whole number of tenths,** so it's divided by the labels per second,
  although it's exactly ten times 29.97. If the list meant the true rate, the shot is checked for
  one frame in a thousand too few. The same goes for `299.7` at 59.94, and for `599.4` at 23.976.

There are two other limits:

- **A CMX reel whose name starts with `#` can't be logged,** since its row in a log is a comment.
  It's always reported as being in no log.
- **By reel, memory grows with edits times gaps,** however short the report is. A list of 2,000
  edits that each lack the same 10,000 separate frames takes about 1.5 GB.

## What's proved, and what's only tested

Stet's prover has shown that you can rely on these four things, for any list and any logs:

1. **OK means that nothing is missing.** If a check exits with 0, every frame that the list needs,
   handles included, is in a log's row for that reel. If it exits with 1, some frame isn't.
2. **The report is exact.** It lists every frame that's needed and wasn't logged, and no others, by
   edit or by reel. A skipped label, midnight or a join between log entries never looks like a gap.
3. **No line is skipped.** Each row of a plain list or a log becomes the edit or recording that it
   names. Each event line of a CMX list is checked, is black or is sound. A file that breaks the
   formats above is refused.
4. **Dissolves and speeds are checked in full.** Each shot that isn't black is checked for every
   frame that it puts on screen, to the end of any dissolve or wipe. One `M2` never gives its speed
   to two lines whose timecodes differ. A shot whose speed is the rate itself needs the same frames
   as with no speed.

The proofs are about checks that finish, so they don't cover running out of memory, or `--help`,
which also exits with 0. They trust Stet's libraries, and the [limits](#limits) above still apply.

Some smaller things are proved too:

- Each format's reader accepts every file that follows the format. A line that's blamed as
  unreadable really is wrong, provided that the file is CMX or opens with a rate.
- A file with a zero byte is always refused, and so is a swapped recording of up to 12 hours.
- If you give `--rate`, the list is never checked at any other. Logs are refused for their rate
  exactly when one at another rate has a reel that the list uses.
- Each shot gets the speed and the handles that the rules above give it, and edits and sound events
  are counted by those rules. A reel is found to be in no log exactly when no log has a row for it.
- Each gap is shown with the right timecodes, count and part of the shot. The report by reel is
  sorted, joined and added up as described above, and has the same verdict as the one by edit.
- A CMX line with no speed needs the same frames as a plain row for the same shot, if that row's
  transitions start on their cuts.
- No input makes the program's own code overflow, or index out of range.

These are only tested:

- The command line is read correctly, and the command as a whole accepts good files.
- The program tells which kind a list is and which CMX tracks are picture, and ignores leading zeros
  in an event's number. The proofs take those answers from the code.
- Text is split into the right lines, and joined logs say what they said apart.
- Each rate's name selects that rate, and the rates other than 29.97df have the right labels.
- The heading above an edit's gaps names the right edit, line and reel, and says whether the reel is
  in no log.
- A refusal has the right words, file and line, shows the right one of several mistakes, and is the
  same with `--by-reel`. A whole day in that report starts at midnight.
- A whole cut, with transitions of any alignment, lacks the same frames in either kind of list.
- Whole reports match slow models that share no code with the program, at all 11 rates. The examples
  above are tests too.
- Large inputs work. Checking 100,000 edits against a million log entries takes under a second and
  about 200 MB, and so does a CMX list of 100,000 dissolves with speeds.

To check all of this yourself, run `stet prove`, and then `stet test --scripts`.
