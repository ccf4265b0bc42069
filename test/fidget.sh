#!/bin/sh
# --fidget at a real size: a long wait in a block of rooms, and a wait of 100,000 ticks.
set -e

WITHIN=4 sh "$(dirname "$0")/large.sh"
"$PROGRAM" block.farce --cones --script --fidget -o block.svg > fidgety
grep -q 'look right' fidgety

# Each tick's squares and deeds, with any look read as a shoelace.
deeds() {
  sed -E 's/look (left|right)/tie a shoelace/g' "$1" | awk -F '  +' '/^[0-9]+  / { print $1, $2, $4, $5, $7 }'
}

test "$(deeds fidgety)" = "$(deeds words)"

# Bert would see Ada if he looked to his right.
cat > nap.farce <<'END'
plan
  A.B
neighbor Ada at A facing west
  hibernate at A for 100000 facing west
neighbor Bert at B facing south
  tiptoe at B facing south after "hibernate"
END

timeout 60 "$PROGRAM" nap.farce --cones --script --fidget -o nap.svg > words
test "$(grep -c 'look left' words)" = 12500
test "$(grep -c 'look right' words)" = 0
test "$(grep -c '>shoelace<' nap.svg)" = 1
