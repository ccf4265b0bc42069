#!/bin/sh
# A building of 201 by 151 squares: without a cue, and with one and then --fidget too.
# Run it in an empty folder, with the built program in PROGRAM.
set -e
. "$(dirname "$0")/../test/helpers/block.sh"

block_scene 25 > block.farce
"$PROGRAM" block.farce --cones --script -o block.svg > words
expect_block_show block.farce words block.svg

block_scene 25 4 > cued.farce
"$PROGRAM" cued.farce --cones --script -o cued.svg > plain
expect_block_show cued.farce plain cued.svg 4

"$PROGRAM" cued.farce --cones --script --fidget -o cued.svg > fidgety
expect_only_looks_added plain fidgety
