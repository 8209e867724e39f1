#!/bin/sh
# Checks a CMX list of 100,000 dissolves, each with two speeds. They all have the same number, so
# each M2 line could reach any line above it.
set -eu

# Each event takes two seconds of its reels, at twice the normal speed. Reel B plays backwards, and
# the log lacks the last frame that it needs.
awk '
  function label(second) {
    return sprintf("%02d:%02d:%02d:00", second / 3600, second / 60 % 60, second % 60)
  }
  BEGIN {
    print "TITLE: LARGE" > "cut.edl"
    print "rate 25" > "all.log"
    for (event = 0; event < 100000; event++) {
      reel = event % 10
      start = label(2 + int(event / 10) * 2)
      print "001 A" reel, "V C", start, start, label(event % 80000), label(event % 80000) > "cut.edl"
      print "001 B" reel, "V D 025", start, start, label(event % 80000), label(event % 80000 + 1) > "cut.edl"
      print "M2 A" reel, "050.0", start > "cut.edl"
      print "M2 B" reel, "-050.0", start > "cut.edl"
      print "* FROM CLIP NAME:", event > "cut.edl"
    }

    for (reel = 0; reel < 10; reel++) {
      print "A" reel, label(2), label(20002) > "all.log"
      print "B" reel, (reel == 9 ? "00:00:00:02" : "00:00:00:01"), "05:33:20:01" > "all.log"
    }
  }'

cat > expected <<'END'
Edit 001 (line 48) on reel B9 lacks:
  00:00:00:01 00:00:00:02  1 frame of the shot

FAILED: footage is missing from 1 of 100,000 edits.
END

code=0
"$PROGRAM" --rate 25 cut.edl all.log > out || code=$?
diff expected out
[ "$code" = 1 ]

# Here 100,000 lines have one reel and SOURCE-IN, so each M2 matches all of the lines above it. Only
# the last line is fast enough to run past the log.
awk 'BEGIN {
  print "TITLE: ONE SOURCE"
  for (event = 1; event <= 100000; event++) {
    print "001 A0 V C 05:33:21:00 05:33:22:00 01:00:00:00 01:00:01:00"
    print "M2 A0", (event == 100000 ? "026.0" : "025.0"), "05:33:21:00"
  }
}' > cut.edl

cat > expected <<'END'
Edit 001 (line 200000) on reel A0 lacks:
  05:33:22:00 05:33:22:01  1 frame of the shot

FAILED: footage is missing from 1 of 100,000 edits.
END

code=0
"$PROGRAM" --rate 25 cut.edl all.log > out || code=$?
diff expected out
[ "$code" = 1 ]
