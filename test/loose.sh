#!/bin/sh
# A plot plays in seconds, however loose its last cue is. LIMITS has the numbers to try.
set -e

# Plays the plot with this number in its last cue, and leaves the list in words.
play_fern() {
  echo 'title The Fern' > fern.farce
  sed -n '/^plan/,/^$/p' "$(dirname "$0")/../examples/wash-day.farce" >> fern.farce
  cat >> fern.farce <<END
neighbor Ada at A
  fetch the coal at C
  water the fern at F for 20 after "feed the parrot" within 20
neighbor Bert at B
  peg out the socks at L for 40
  feed the parrot at P for 40
  read the paper at F for 40 after "fetch the coal" within $1
END

  timeout 60 "$PROGRAM" fern.farce -o fern.svg > words
  grep -q 'Bert begins "read the paper"' words
}

for within in ${LIMITS:-60 80 120 200}; do
  play_fern "$within"
done

# With 100, the whole answer is known, and the film to the byte.
play_fern 100
echo '39477c8326dc2ae63f9b529eac194b5df91bf2f5f296b2acb73be126a5b19b42  fern.svg' | sha256sum -c
diff - words <<'END'
The Fern
199 ticks unseen, with 11 close calls. They never meet.

 1. Tick 158: They miss each other by a whisker.
    Had Ada been 1 tick late, they would have bumped into each other.

 2. Tick 151: Ada is looking the other way.
    Had Bert been 1 tick late, Ada would have seen Bert, 1 step away.

 3. Tick 26: Only a corner hides Bert.
    Had Bert been 1 tick late, Ada would have seen Bert, 2 steps away.

 4. Tick 74: A door is shut just in time.
    Had Bert been 1 tick late, Ada would have seen Bert, 2 steps away.

 5. Tick 20: One door closes just as another opens.
    Had Ada been 1 tick late, Ada would have seen Bert, 3 steps away.

 6. Tick 62: Only a pillar stands between them.
    Had Ada been 1 tick late, Bert would have seen Ada, 6 steps away.

 7. Tick 80: One door closes just as another opens.
    Had Bert been 1 tick late, Ada would have seen Bert, 6 steps away.

 8. Tick 87: Only a pillar stands between them.
    Had Bert been 1 tick late, Ada would have seen Bert, 7 steps away.

 9. Tick 94: A door is shut just in time.
    Had Bert been 1 tick late, Ada would have seen Bert, 7 steps away.

10. Tick 139: Ada is looking the other way.
    Had Ada been 1 tick late, Ada would have seen Bert, 7 steps away.

11. Tick 11: Only a pillar stands between them.
    Had Ada been 1 tick late, Ada would have seen Bert, 9 steps away.

Cues
Tick 137: Ada begins "water the fern", 1 tick after Bert finishes "feed the parrot".
Tick 159: Bert begins "read the paper", 36 ticks after Ada finishes "fetch the coal".
END
