# Reviews

## 2027-01-06, at e6e5eb3
**No bug found.**

### What I tried
- 10,000 random cuts against a model that I wrote from README.md, by edit and by reel. They had both
  kinds of list, all 11 rates, midnight, skipped labels, blends, fast, reversed and frozen shots,
  mixed line endings, and reels with names like `M2`, `TITLE:` and `AUD1`. Every report matched.
- Each of those lists with a few bytes damaged. None panicked, and `--by-reel` never changed a
  refusal, a verdict or an exit code.
- Files given twice, swapped, joined, cut short, linked or piped, and a report piped back in as a
  log. Also odd options and file names, and a full or closed output, which exits with 3.
- The three large scripts, a 20 MB reel name, 200,000 `M2` lines and 20,000 logs. Each input took
  under a second.

### For the owner to decide
None of these breaks a rule as it's written. The first five print OK for footage that may be missing.
They're at rate 24, and unless one gives its own log, the log is `A 10:00:00:00 10:00:02:00`.

1. **A list that's cut short can pass.** This one lacks 10 frames of a tail handle. Without its last
   two bytes it ends in `dissolve 2`, and passes. So does a CMX list that loses a final
   `M2 A 048.0 10:00:00:00`, if that event's source and record lengths are equal. Requiring a last
   line break would catch the first, but not the second.

       rate 24
       1 A 10:00:00:00 10:00:01:22
       2 A 10:00:00:12 10:00:02:00 dissolve 24

2. **An edit named `#1` isn't checked.** A list with `#1 B 10:00:00:00 10:00:02:00` and one good row
   gives `OK: no footage is missing from 1 edit.`, though B is in no log. Settled before.
3. **Joining logs can hide a wrong rate.** One log ends in `# end` with no line break, and the next
   has reel A at `rate 25`. Apart they're refused. Joined by `cat`, a list at 24 passes. Settled
   before.
4. **A swapped recording of over 12 hours stands for the rest of the day.** With 08:00 to 21:00
   logged as `A 21:00:00:00 08:00:00:00`, a shot at 02:00 passes. Settled before.
5. **An `M2` that's meant for another line can slow the picture.** This passes, since the picture
   gets half speed too, and its SOURCE-OUT, two seconds past the log's end, is then ignored. An `M2`
   also reaches back over a `TITLE:` line, if two lists are joined where their numbers are the same.

       TITLE: X
       1 A V C 10:00:00:00 10:00:04:00 01:00:00:00 01:00:04:00
       1 A A C 10:00:00:00 10:00:02:00 01:00:00:00 01:00:04:00
       M2 A 012.0 10:00:00:00

6. **Some CMX dissolves can't be checked.** If both lines have the same reel and SOURCE-IN, and each
   has its own `M2`, the list is refused with `line 2 has a speed already`.
7. **A CMX reel named `#7` can't be logged,** since its row in a log is a comment. It's always "in no
   log". So is a reel whose name has an invisible character, though it looks right in the report.
8. **By reel, memory grows with edits times gaps, however short the report is.** 2,000 edits that
   each lack the same 10,000 separate frames took 2 s and 1.5 GB, for a report of 350 KB. No real
   cut is likely to come near that.

## 2027-01-06, again, at bc6d478
**No bug found.** I looked where the review above didn't, and its eight cases stand.

### What I tried
- Every label of the day, at all 11 rates. With every other frame logged, the report by reel matched
  one that I built by counting labels.
- 15,000 random CMX lists at rate 24, around midnight, with lines moved, repeated or dropped, against
  a model of the CMX ticket. The 7,190 that break a rule were each refused, with the right line where
  one is to blame. Of the rest, each that needs footage passed once its report by reel was made into
  a log, and lacked just one frame when a log had all but that frame.
- Interrupts while reading and writing, a stop and restart, a reader that waits 12 s, input that
  comes a byte at a time, a terminal, and limits on file size, open files and memory. No run that was
  cut off exited with 0 or 1. Out of memory, it dies by a signal, with no message.
- 500,000 rows in orders that are hard to sort, 10 million line breaks of each kind, and very long
  event numbers and runs. Each took under 2 s. A report of 4.7 GB came out to its last line.
- Lists that I wrote to resemble exports, with other encodings, `SPLIT:`, reel `AX` and reversed
  shots. I had no real export to try.

### For the owner to decide
None of these breaks a rule as it's written. The first four print OK for footage that may be missing.
Unless one says otherwise, it's at rate 24, and the log is `A 10:00:00:00 10:00:02:00`.

9. **A camera reel named `BL` or `BLACK` is never checked in a CMX list,** even if a log has rows for
   it, and nothing says so. With the log `BL 03:00:00:00 03:00:01:00`, this gives
   `OK: no footage is missing from 1 edit.` The same shot in a plain list lacks 48 frames.

       TITLE: X
       1 BL V C 10:00:00:00 10:00:02:00 01:00:00:00 01:00:02:00

10. **Zero bytes in a comment can hide edits.** A crash or a failed copy can leave part of a file as
    zeros. If they start inside a comment, the lines that they replaced become part of it. So a list
    with one good edit passes if it goes on with `* FROM CL` and then 80 zero bytes, or in a plain
    list `# go` and 40. It's like case 1, but this damage could be noticed.
11. **A reversed shot always runs back from SOURCE-IN,** even if SOURCE-OUT is above it by just the
    shot's length. This passes. If the system that wrote it lists the lower end first, the shot
    lacks 47 frames.

        TITLE: X
        1 A V C 10:00:01:23 10:00:03:23 01:00:00:00 01:00:02:00
        M2 A -024.0 10:00:01:23

12. **At 23.976, a SPEED of `023.976` is a little slower than normal,** since speeds are divided by
    24. This passes with the log `A 10:00:00:00 10:00:59:23`, and lacks a frame without its `M2`.

        TITLE: X
        1 A V C 10:00:00:00 10:01:00:00 01:00:00:00 01:01:00:00
        M2 A 023.976 10:00:00:00

13. **Some refusals don't lead to the cure.** A CMX list with no `TITLE:`, or a comment above it,
    gets `expected the rate first`, even with `--rate`. One Latin-1 `é` in a clip's name, in a
    comment, refuses the whole list with no line number. A last Ctrl-Z, as DOS wrote, is refused as
    a bad line.
