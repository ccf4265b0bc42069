#!/bin/sh
# --fidget at a real size: a long wait in a block of rooms, and a wait of 100,000 ticks.
set -e
. "$(dirname "$0")/helpers/block.sh"

block_scene 5 4 > block.farce
"$PROGRAM" block.farce --cones --script -o block.svg > plain
"$PROGRAM" block.farce --cones --script --fidget -o block.svg > fidgety
expect_only_looks_added plain fidgety

# Bert would see Ada if he looked to his right.
cat > nap.farce <<'END'
plan
  A.B
neighbor Ada at A facing west
  hibernate at A for 100000 facing west
neighbor Bert at B facing south
  tiptoe at B facing south after "hibernate"
END

timeout 60 "$PROGRAM" nap.farce --cones --script --fidget -o nap.svg > words
test "$(grep -c 'look left' words)" = 12500
test "$(grep -c 'look right' words)" = 0
test "$(grep -c '>shoelace<' nap.svg)" = 1
