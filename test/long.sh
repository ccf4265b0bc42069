#!/bin/sh
# A very long show takes seconds, like any other.
set -e

printf 'plan\n  AM#B\nneighbor Ada at A\n  hibernate at M for 100000\nneighbor Bert at B\n' > nap.farce
timeout 60 "$PROGRAM" nap.farce -o nap.svg > words
grep -q '^100,002 ticks unseen' words
