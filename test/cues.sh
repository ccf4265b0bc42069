#!/bin/sh
# Cues at a real size: a long wait in a block of rooms, and a thousand cues in one scene.
set -e
. "$(dirname "$0")/helpers/block.sh"
. "$(dirname "$0")/helpers/expect.sh"

block_scene 5 4 > block.farce
"$PROGRAM" block.farce --cones --script -o block.svg > words
expect_block_show block.farce words block.svg 4

# The two take turns 500 times, and then Bert has to finish within $1 ticks of Ada's first turn.
rally_scene() {
  awk -v within="$1" 'BEGIN {
    print "plan\n  A#B\nneighbor Ada at A\n  ping 1 at A for 1"
    for (i = 2; i <= 500; i++) print "  ping " i " at A for 1 after \"pong " i - 1 "\""
    print "neighbor Bert at B"
    for (i = 1; i <= 500; i++) print "  pong " i " at B for 1 after \"ping " i "\""
    print "  bow at B for 1 after \"ping 1\" within " within
  }'
}

rally_scene 1000 | expect_exit 0 timeout 60 "$PROGRAM" - -o rally.svg
grep -q '^1,002 ticks unseen' out
test "$(grep -c '^Tick ' out)" = 1000

# With a tick less they clash, and every one of them has a part in it.
rally_scene 999 | expect_exit 1 timeout 60 "$PROGRAM" - -o rally.svg
test "$(cat err)" = "farce: the cues on lines $(seq -s ', ' 5 503), $(seq -s ', ' 505 1004) and 1005 can't be kept"
