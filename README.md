# conform

Checks a film's edit decision list against camera logs, and reports the footage that each edit
lacks. It allows for drop-frame timecode, the handles of dissolves, and reels that run through
midnight.

    stet build
    tmp/main examples/night.edl examples/night.log

Name the list first, and then one or more logs. The example prints:

    Edit 001 (line 3) on reel A001 lacks:
      22:15:05;08 22:15:05;12  4 frames of the tail handle

    Edit 003 (line 5) on reel A001 lacks:
      22:29:59;05 22:30:00;00  25 frames of the head handle

    Edit 004 (line 6) on reel B007, which is in no log, lacks:
      01:00:00;00 01:00:02;00  60 frames of the shot

    FAILED: footage is missing from 3 of 4 edits.

It exits with 0 if nothing is missing, and 1 if something is. If the input can't be checked, it says
where and why, and exits with 2. If the report can't be written, it exits with 3.

## The files

A list has a row of `EDIT REEL IN OUT` for each shot, in order, and then any transition:

    rate 29.97df
    # edit  reel  in           out          transition from the shot before
    001     A001  22:14:55;00  22:15:05;00
    002     A002  23:59:58;00  00:00:06;00  dissolve 24
    003     A001  22:30:00;05  22:30:04;00  dissolve 30 end
    004     B007  01:00:00;00  01:00:02;00  cut

A log has a row of `REEL IN OUT` for each recording, in any order. A reel may be in several logs.

    rate 29.97df
    # reel  in           out
    A001    22:14:00;02  22:15:00;02  # no gap here: 22:15:00;00 and ;01 don't exist
    A001    22:15:00;02  22:15:05;08
    A001    22:30:00;00  22:31:30;00
    A002    23:58:00;02  00:03:00;02  # through midnight

- Both are UTF-8, with spaces or tabs between words. A word that starts with `#` begins a comment.
- **The rate** comes first: `23.976`, `24`, `25`, `29.97`, `29.97df`, `30`, `48`, `50`, `59.94`,
  `59.94df` or `60`. Those with `df` are drop-frame, and `59.94df` skips labels 00 to 03. A reel that
  the list uses has to be logged at the list's rate.
- **Timecodes** are `HH:MM:SS:FF`. Drop-frame may also be written `HH:MM:SS;FF`.
- **OUT is the frame after the last,** in lists, logs and the report. So entries are back to back
  when one's OUT is the other's IN.
- **An OUT before its IN** runs through midnight.
- **A range lasts less than 12 hours.** Otherwise IN and OUT were probably swapped, and the row is
  refused. Log a longer recording as back-to-back entries.

## Transitions and handles

A transition goes on the row of the shot that it leads into. IN and OUT are the cut points, and the
handles follow from the transition's length in frames, and where it sits on the cut.

| Transition | Head handle, before this shot's IN | Tail handle, from the previous shot's OUT |
|-|-|-|
| nothing, or `cut` | none | none |
| `dissolve 24`, or `dissolve 24 center` | 12 | 12 |
| `dissolve 25` | 12 | 13 |
| `dissolve 24 start` | none | 24 |
| `dissolve 24 end` | 24 | none |

`wipe` may stand in place of `dissolve`. A shot has to be long enough for the transitions at its two
ends. For black, or anything else that no camera recorded, give it a reel name and a row in a log.

## What's proved, and what's tested

Proved, for any list and logs once they've been read:
- The frames found missing from an edit are exactly those that it needs, handles included, and that
  no entry for its reel has. That holds for entries in any order, back to back, overlapping or
  through midnight. An edit passes exactly when there are none.
- If two neighboring edits pass, both pictures exist for every frame of the blend between them.
- Each label is exactly one frame after the one before it, over skipped labels and midnight too. No
  frame is ever given a skipped label, and at 29.97df those are 00 and 01 of each minute but the
  tenth.
- A transition's two handles add up to its length, and are split as its alignment says.

Only tested: reading the files' text, refusing bad rows, writing the report, the exit codes, and the
frame counts of each rate. Whole reports are compared with a slow model on generated lists. The
proofs are about runs that finish: overflows and indexes that the compiler can't rule out are
checked at run time. A script checks 100,000 edits against a million log entries, which takes under
a second and about 200 MB.
