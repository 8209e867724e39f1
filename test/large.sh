#!/bin/sh
# Checks 100,000 edits against 1,000,000 log entries, far more than a feature film has.
set -eu

# Each entry is one second long. They come in reverse order, and run through midnight on 20 reels.
# Reel R0 lacks the second after midnight.
awk '
  function label(second) {
    second = (second + 61400) % 86400
    first = (second % 60 == 0 && second % 600 != 0) ? 2 : 0
    return sprintf("%02d:%02d:%02d;%02d", second / 3600, second / 60 % 60, second % 60, first)
  }
  BEGIN {
    print "rate 29.97df" > "all.log"
    for (reel = 0; reel < 20; reel++)
      for (second = 49999; second >= 0; second--)
        if (reel != 0 || second != 25000) print "R" reel, label(second), label(second + 1) > "all.log"

    print "rate 29.97df" > "cut.edl"
    for (edit = 0; edit < 100000; edit++) {
      second = int(edit / 20) * 10
      blend = (edit > 20 && edit < 99980) ? "dissolve 24" : "cut"
      print edit, "R" edit % 20, label(second), label(second + 10), blend > "cut.edl"
    }
  }'

cat > expected <<'END'
Edit 49980 (line 49982) on reel R0 lacks:
  00:00:00;00 00:00:00;12  12 frames of the tail handle

Edit 50000 (line 50002) on reel R0 lacks:
  00:00:00;00 00:00:01;00  30 frames of the shot

FAILED: footage is missing from 2 of 100,000 edits.
END

code=0
"$PROGRAM" cut.edl all.log > out || code=$?
diff expected out
[ "$code" = 1 ]

cat > expected <<'END'
Reel R0 lacks 30 frames:
  00:00:00;00 00:00:01;00  30 frames

FAILED: footage is missing from 2 of 100,000 edits.
END

code=0
"$PROGRAM" --by-reel cut.edl all.log > out || code=$?
diff expected out
[ "$code" = 1 ]
