#!/bin/sh
# A plot plays in seconds, however loose its last cue is. LIMITS has the numbers to try.
set -e

for within in ${LIMITS:-60 80 100 120 200}; do
  sed '/^neighbor/,$d' "$(dirname "$0")/../examples/wash-day.farce" > fern.farce
  cat >> fern.farce <<END
neighbor Ada at A
  fetch the coal at C
  water the fern at F for 20 after "feed the parrot" within 20
neighbor Bert at B
  peg out the socks at L for 40
  feed the parrot at P for 40
  read the paper at F for 40 after "fetch the coal" within $within
END

  timeout 60 "$PROGRAM" fern.farce -o fern.svg > words
  grep -q 'Bert begins "read the paper"' words
done
