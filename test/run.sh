#!/bin/sh
# Tests the output and exit codes of the built program, $PROGRAM. It runs in an empty folder.
set -eu
. "$(dirname "$0")/helpers/expect.sh"

examples=$(dirname "$0")/../examples

expect_exit 0 "$PROGRAM" "$examples/wash-day.farce" --script -o show.svg
expect_text out 'meet at last'

expect_exit 0 "$PROGRAM" "$examples/corridor.farce" --script -o show.svg
expect_text out 'borrow some sugar'

# However the scene and the picture are named, only a different file is replaced.
cp "$examples/corridor.farce" scene
ln -s scene soft
ln scene hard
for input in scene ./scene soft hard /dev/stdin -; do
  for output in scene ./scene soft hard; do
    expect_exit 2 "$PROGRAM" "$input" -o "$output" < scene
    expect_text err 'would overwrite the scene'
    cmp scene "$examples/corridor.farce"
  done

  cp scene twin
  expect_exit 0 "$PROGRAM" "$input" -o twin < scene
  expect_text twin '</svg>'
done

# Losing the picture or the list is an error, wherever it was going.
for redirection in '> /dev/full' '-o /dev/full' '-o show.svg > /dev/full' '2> /dev/full'; do
  expect_exit 3 sh -c "\"\$PROGRAM\" scene $redirection"
done

expect_exit 2 "$PROGRAM" missing
expect_text err 'no such file or folder'

expect_exit 0 "$PROGRAM" --help
expect_text out usage
