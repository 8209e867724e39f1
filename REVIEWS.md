# Reviews

## 2027-01-06, at e6e5eb3
**No bug found.**

### What I tried
- 10,000 random cuts against a model that I wrote from README.md, by edit and by reel. They had both
  kinds of list, all 11 rates, midnight, skipped labels, blends, fast, reversed and frozen shots,
  mixed line endings, and reels with names like `M2`, `TITLE:` and `AUD1`. Every report matched.
- Each of those lists with a few bytes damaged. None panicked, and `--by-reel` never changed a
  refusal, a verdict or an exit code.
- Files given twice, swapped, joined, cut short, linked or piped, and a report piped back in as a
  log. Also odd options and file names, and a full or closed output, which exits with 3.
- The three large scripts, a 20 MB reel name, 200,000 `M2` lines and 20,000 logs. Each input took
  under a second.

### For the owner to decide
None of these breaks a rule as it's written. The first five print OK for footage that may be missing.
They're at rate 24, and unless one gives its own log, the log is `A 10:00:00:00 10:00:02:00`.

1. **A list that's cut short can pass.** This one lacks 10 frames of a tail handle. Without its last
   two bytes it ends in `dissolve 2`, and passes. So does a CMX list that loses a final
   `M2 A 048.0 10:00:00:00`, if that event's source and record lengths are equal. Requiring a last
   line break would catch the first, but not the second.

       rate 24
       1 A 10:00:00:00 10:00:01:22
       2 A 10:00:00:12 10:00:02:00 dissolve 24

2. **An edit named `#1` isn't checked.** A list with `#1 B 10:00:00:00 10:00:02:00` and one good row
   gives `OK: no footage is missing from 1 edit.`, though B is in no log. Settled before.
3. **Joining logs can hide a wrong rate.** One log ends in `# end` with no line break, and the next
   has reel A at `rate 25`. Apart they're refused. Joined by `cat`, a list at 24 passes. Settled
   before.
4. **A swapped recording of over 12 hours stands for the rest of the day.** With 08:00 to 21:00
   logged as `A 21:00:00:00 08:00:00:00`, a shot at 02:00 passes. Settled before.
5. **An `M2` that's meant for another line can slow the picture.** This passes, since the picture
   gets half speed too, and its SOURCE-OUT, two seconds past the log's end, is then ignored. An `M2`
   also reaches back over a `TITLE:` line, if two lists are joined where their numbers are the same.

       TITLE: X
       1 A V C 10:00:00:00 10:00:04:00 01:00:00:00 01:00:04:00
       1 A A C 10:00:00:00 10:00:02:00 01:00:00:00 01:00:04:00
       M2 A 012.0 10:00:00:00

6. **Some CMX dissolves can't be checked.** If both lines have the same reel and SOURCE-IN, and each
   has its own `M2`, the list is refused with `line 2 has a speed already`.
7. **A CMX reel named `#7` can't be logged,** since its row in a log is a comment. It's always "in no
   log". So is a reel whose name has an invisible character, though it looks right in the report.
8. **By reel, memory grows with edits times gaps, however short the report is.** 2,000 edits that
   each lack the same 10,000 separate frames took 2 s and 1.5 GB, for a report of 350 KB. No real
   cut is likely to come near that.
