#!/bin/sh
# --effort 5 takes about 5 times as long, in a scene with cues that takes millions of tries to refuse.
# Run it in an empty folder, with the built program in PROGRAM.
set -e
. "$(dirname "$0")/../test/helpers/expect.sh"

sed -e 's/wash at W for 4/&0/' \
  -e 's/peg out the socks.*/& after "check the post" within 60/' \
  -e 's/feed the parrot at P/watch the kettle at K after "put the kettle on" within 1/' \
  "$(dirname "$0")/../examples/wash-day.farce" > kettle.farce

seconds_at_effort() {
  start=$(date +%s)
  expect_exit 1 "$PROGRAM" kettle.farce --effort "$1" -o kettle.svg
  echo $(($(date +%s) - start))
}

usual=$(seconds_at_effort 1)
harder=$(seconds_at_effort 5)
expect_text err "there's no way to play this scene unseen"
echo "$usual s at the usual effort, and $harder s at --effort 5"
test "$harder" -le $((7 * (usual + 1)))
