#!/bin/sh
# A scene at a real size: a block of 5 by 5 rooms.
set -e
. "$(dirname "$0")/helpers/block.sh"

block_scene 5 > block.farce
"$PROGRAM" block.farce --cones --script -o block.svg > words
expect_block_show block.farce words block.svg
