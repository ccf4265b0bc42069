#!/bin/sh
# A building of 201 by 151 squares: without a cue, and with one and then --fidget too.
# Run it in an empty folder, with the built program in PROGRAM.
set -e
ROOMS=25 sh "$(dirname "$0")/../test/large.sh"
ROOMS=25 sh "$(dirname "$0")/../test/fidget.sh"
