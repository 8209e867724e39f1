# Notes

## Open questions
- **Can one reel hold the same timecode twice,** as when it's used on two days? An edit can't say
  which day it means, so entries that overlap count as the same footage, and Monday's entry can fill
  a gap in Tuesday's. Such a reel needs a name for each day. The alternative is to refuse overlaps.
- **Is a range a long one, or a short one whose points were swapped?** Timecode wraps, so any two
  points make a range in either order, and a swapped pair in a log would claim almost a whole day
  and hide missing footage. So a range has to be shorter than 12 hours, whether or not it crosses
  midnight. A longer recording can be logged as back-to-back entries. One of more than 12 hours
  that's also swapped can't be told from a short one.
- **What if a file gives a label that drop-frame skips?** No frame has that label, so the line is
  refused. It isn't moved to the next frame, and it's never reported as missing footage.
- **Is `#2 B001 10:00:00:00 10:00:01:00` an edit named `#2`, or a row that was commented out?** It's
  taken as a comment, so the list can pass without it. The alternative is to refuse a comment that
  reads as an edit unless a space follows its `#`.
- **Should a file have to end with a line break?** It needn't. So if a log ends in a comment and no
  line break, and one with no byte-order mark is joined on, that one's first line becomes part of
  the comment. If that's its rate line, a log at the wrong rate isn't refused. Requiring the line
  break would catch most such logs before they're joined, and most files that were cut short.
- **Should reel names that look alike match?** They have to match byte for byte. A no-break space
  after a name, or an accent that's encoded another way, makes a reel that's "in no log".

## Rules that must always hold
1. An edit passes only if every frame that it needs, handles included, was recorded on its reel.
2. The report lists exactly the frames that an edit lacks: all of them, and none that was recorded.
3. Log entries that are back to back, overlap or come in any order count as one recording.
4. A label that drop-frame skips never looks like missing footage.
5. A reel that runs through midnight is continuous.
6. Both shots of a transition are checked for every frame of the blend.
7. A line that I got wrong is pointed out. It's never skipped or guessed at.

## Other rules
- Reel names match exactly, including case. Edit names are only shown, and may repeat.
- A run stops at the first mistake that it finds, and then prints no report.
- A list with no edits is refused, and so is a range with no frames, or a blend into the first edit.
  A log with a rate and no rows is fine.
- `;` in a timecode is refused unless the rate is drop-frame.
- A log at another rate is still read for mistakes, but is otherwise ignored if the list uses none
  of its reels.
- The other kinds of line break, which are refused, are a vertical tab, a form feed, U+0085, U+2028
  and U+2029.
- A file that isn't UTF-8 is refused as a whole, with no line number.
- A gap that runs from a handle into the shot is reported as two ranges, one for each.
