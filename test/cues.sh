#!/bin/sh
# Cues at a real size: a long wait in a block of rooms, and a thousand cues in one scene.
set -e

WITHIN=4 sh "$(dirname "$0")/large.sh"

# The two take turns 500 times, and then Bert has to finish within $1 ticks of Ada's first turn.
rally() {
  awk -v within="$1" 'BEGIN {
    print "plan\n  A#B\nneighbor Ada at A\n  ping 1 at A for 1"
    for (i = 2; i <= 500; i++) print "  ping " i " at A for 1 after \"pong " i - 1 "\""
    print "neighbor Bert at B"
    for (i = 1; i <= 500; i++) print "  pong " i " at B for 1 after \"ping " i "\""
    print "  bow at B for 1 after \"ping 1\" within " within
  }' | timeout 60 "$PROGRAM" - -o rally.svg > words 2> errors
}

rally 1000
grep -q '^1,002 ticks unseen' words
test "$(grep -c '^Tick ' words)" = 1000

# With a tick less they clash, and every one of them has a part in it.
rally 999 || test $? = 1
test "$(cat errors)" = "farce: the cues on lines $(seq -s ', ' 5 503), $(seq -s ', ' 505 1004) and 1005 can't be kept"
