# Notes

## Open questions
- **Should `299.7` count at the true rate?** It's ten times 29.97 and five times 59.94, but it's a
  whole number of tenths, so it's divided by 30 or 60, as the ticket says. If a list meant the true
  rate, the shot is checked for one frame in a thousand too few. So is `599.4` at 23.976.

## Rules that must always hold
1. An edit passes only if every frame that it needs, handles included, was recorded on its reel.
2. The report lists exactly the frames that an edit lacks: all of them, and none that was recorded.
3. Log entries that are back to back, overlap or come in any order count as one recording.
4. A label that drop-frame skips never looks like missing footage.
5. A reel that runs through midnight is continuous.
6. Both shots of a transition are checked for every frame of the blend.
7. A line that I got wrong is pointed out. It's never skipped or guessed at.
8. A CMX list passes only if every source frame that its picture plays, through blends and speed
   changes, was recorded.
9. The same cut lacks the same frames in either kind of list.
10. No event line is ever skipped: it's checked, black, counted as sound, or refused.
11. `--by-reel` never changes the verdict or the exit code.
12. With `--by-reel`, a reel has a paragraph exactly when some edit lacks footage from it.
13. One `M2` never gives its speed to two lines whose timecodes differ.
14. A list or a log with a zero byte in it is always refused.
15. A shot whose speed is the rate itself needs the same frames as with no speed.

## Other rules
- Reel names match byte for byte, so case, a no-break space or an accent that's encoded another way
  makes a reel that's "in no log". Edit names in a plain list are only shown, and may repeat.
- Entries of one reel that overlap are the same footage, even if they're from different days. A reel
  that's used on two days needs a name for each.
- A label that drop-frame skips is refused in a file. It isn't moved to the next frame.
- A file needn't end with a line break. If a log ends in a comment without one, the first line of a
  log that's joined on becomes part of the comment, unless it has a byte-order mark.
- A run stops at the first mistake that it finds, and then prints no report.
- A plain list with no edits is refused, and so is one with a blend into the first edit. So is a
  range with no frames, in a plain list or a log. A log with a rate and no rows is fine.
- `;` in a timecode is refused unless the rate is drop-frame. There it's the last separator, or all
  three.
- A log at another rate is still read for mistakes, but is otherwise ignored if the list uses none
  of its reels.
- The other kinds of line break, which are refused, are a vertical tab, a form feed, U+0085, U+2028
  and U+2029.
- A file's first byte that's zero or isn't UTF-8 is blamed, by its line, before any other mistake in
  that file, even one on an earlier line.
- A gap that runs from a handle into the shot is reported as two ranges, one for each, unless the
  report is by reel.
- A CMX line may be indented, whatever its kind. Its keywords, `BL` and `BLACK` are in capitals.
- `1` and `001` are the same number in a CMX list, for blends and for `M2`. The report shows each as
  it's written.
- An event line below the last `M2` for its run, reel and SOURCE-IN plays at normal speed, or is
  refused if its lengths differ.
- The limit of 12 hours on a shot and its tail handle together applies only to a checked line that
  has a speed, and so not to black, sound or a plain list.
- A SPEED has a digit on both sides of any point, and no plus sign.
- In a CMX list, lines that can't be read are looked for first, then broken blends, then `M2` lines
  with no line left to serve, then too few `M2` lines, and then sources of the wrong length. A blend
  that doesn't fit the line before it is blamed on its own line, too few `M2` lines on the last of
  them, and a speed that uses 12 hours on its event line.
- The rules for which line an `M2` serves count black and sound lines like any other.
