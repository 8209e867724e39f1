#!/bin/sh
# Reports by reel on 300,000 edits that all lack footage. A third have a reel each, and the others
# use 100,000 separate frames of one reel twice over.
set -eu

# Reels and frames come in reverse order.
awk '
  function label(frame) {
    return sprintf("%02d:%02d:%02d:%02d", frame / 90000, frame / 1500 % 60, frame / 25 % 60, frame % 25)
  }
  function range(at) { return label(2 * at) " " label(2 * at + 1) }
  BEGIN {
    print "rate 25" > "empty.log"
    print "rate 25" > "cut.edl"
    for (at = 99999; at >= 0; at--) {
      printf "1 A %s\n2 B%05d %s\n3 A %s\n", range(at), at, range(at), range(99999 - at) > "cut.edl"
    }

    print "Reel A, which is in no log, lacks 100,000 frames:"
    for (at = 0; at < 100000; at++) print "  " range(at) "  1 frame"
    for (at = 0; at < 100000; at++)
      printf "\nReel B%05d, which is in no log, lacks 1 frame:\n  %s  1 frame\n", at, range(at)
    print "\nFAILED: footage is missing from 300,000 of 300,000 edits."
  }' > expected

code=0
"$PROGRAM" --by-reel cut.edl empty.log > out || code=$?
cmp expected out
[ "$code" = 1 ]
