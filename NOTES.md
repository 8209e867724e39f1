# Notes

## Rules that must always hold
1. An edit passes only if every source frame that it needs was recorded on its reel. That includes
   handles, every frame of a blend on both of its shots, and all that a shot plays at its speed.
2. The report lists exactly the frames that are lacking: all of them, and none that was recorded.
   By reel, just the reels that lack any have a paragraph, and the verdict and exit code are the
   same as by edit.
3. A reel's recording is continuous across midnight, across labels that drop-frame skips, and across
   log entries that are back to back, overlap or come in any order.
4. No line is skipped or guessed at. A line that's wrong is pointed out, an event line is checked,
   black, counted as sound or refused, and a file with a zero byte in it is always refused.
5. The same cut lacks the same frames in either kind of list.
6. One `M2` never gives its speed to two lines whose timecodes differ.
7. A shot whose speed is the rate itself needs the same frames as with no speed.

## Other rules
### Reels and reports
- Reel names match byte for byte, so case, a no-break space or an accent that's encoded another way
  makes a reel that's "in no log". Edit names in a plain list are only shown, and may repeat.
- Entries of one reel that overlap are the same footage, even if they're from different days. A reel
  that's used on two days needs a name for each.
- A log at another rate is still read for mistakes, but is otherwise ignored if the list uses none
  of its reels.
- A gap that runs from a handle into the shot is reported as two ranges, one for each, unless the
  report is by reel.

### What a file may have
- A label that drop-frame skips is refused, and isn't moved to the next frame. So is `;` in a
  timecode, unless the rate is drop-frame.
- A plain list with no edits is refused, and so is one with a blend into the first edit. So is a
  range with no frames, in a plain list or a log. A log with a rate and no rows is fine.
- A file needn't end with a line break. If a log ends in a comment without one, the first line of a
  log that's joined on becomes part of the comment, unless it has a byte-order mark.
- The other kinds of line break, which are refused, are a vertical tab, a form feed, U+0085, U+2028
  and U+2029.
- A CMX line may be indented, whatever its kind. Its keywords, `BL` and `BLACK` are in capitals.
- `1` and `001` are the same number in a CMX list, for blends and for `M2`. The report shows each as
  it's written.
- A SPEED has a digit on both sides of any point, and no plus sign.

### Which mistake is shown
- A run stops at the first mistake that it finds, and then prints no report. A file's first byte
  that's zero or isn't UTF-8 is blamed, by its line, before any other mistake in that file, even one
  on an earlier line.
- In a CMX list, lines that can't be read are looked for first, then broken blends, then `M2` lines
  with no line left to serve, then too few `M2` lines, and then sources of the wrong length. A blend
  that doesn't fit the line before it is blamed on its own line, too few `M2` lines on the last of
  them, and a speed that uses 12 hours on its event line.
