# A generated block of rooms and the checks of its show, for the scripts to source. These read only
# the files that they're given, and write none.

# block_scene ROOMS [WITHIN] prints a scene in a block of ROOMS by ROOMS. With WITHIN, Bert's last
# errand has to follow Ada's first that closely, so she has a long wait.
block_scene() {
  awk -v rooms="$1" -v within="${2:-}" 'BEGIN {
    width = 8 * rooms; height = 6 * rooms
    mark[2, 2] = "A"; mark[width - 2, height - 2] = "B"
    mark[width - 2, 2] = "C"; mark[2, height - 2] = "D"; mark[10, 8] = "E"
    if (within) cue = " after \"one\" within " within
    print "plan"
    for (y = 0; y <= height; y++) {
      row = ""
      for (x = 0; x <= width; x++) {
        if ((x, y) in mark) tile = mark[x, y]
        else if (x == 0 || y == 0 || x == width || y == height) tile = "#"
        else if (x % 8 == 0 || y % 6 == 0) tile = (x % 8 == 4 || y % 6 == 3) ? "+" : "#"
        else tile = (x % 8 == 5 && y % 6 == 2) ? "o" : "."
        row = row tile
      }
      print "  " row
    }
    print "neighbor Ada at A\n  one at B\n  two at C\n  three at D\n  four at A"
    print "neighbor Bert at B\n  one at A\n  two at D\n  three at C\n  four at B" cue
    print "meet at E"
  }'
}

# expect_block_show SCENE WORDS FILM [WITHIN] checks a block's show, which was printed with --script.
# It follows the script's steps for itself.
expect_block_show() {
  grep -q 'One door closes just as another opens' "$2"
  grep -q 'meet at last' "$2"
  tail -n 1 "$3" | grep -q '</svg>'

  # The script's columns are the tick, and then a square, a facing and a deed for each neighbor.
  awk -F '  +' -v within="${4:-}" '
    NR == FNR { plan[FNR - 1] = $2; next }
    /^[0-9]+  / {
      for (who = 0; who < 2; who++) {
        split($(2 + 3 * who), at, ",")
        if (substr(plan[at[2]], at[1], 1) !~ /[.+A-E]/) { print "in a wall: " $0; exit 1 }
        if ($1 > 0 && (at[1] - x[who]) ^ 2 + (at[2] - y[who]) ^ 2 > 1) { print "a leap: " $0; exit 1 }
        x[who] = at[1]; y[who] = at[2]
        deed = $(4 + 3 * who)
        if (deed ~ /^(one|two|three|four)$/ && deed != last[who]) done[who] = done[who] " " deed
        last[who] = deed
        if (who == 0 && deed == "one") finished = $1
        if (who == 1 && deed == "four" && !begun) begun = $1
      }
    }
    /^Tick / { listed = $0 }
    END {
      if (done[0] != " one two three four" || done[1] != done[0]) exit 1
      if (within && (begun <= finished || begun > finished + within)) exit 1
      if (within && index(listed, "Tick " begun ": Bert begins") != 1) exit 1
    }
  ' "$1" "$2"
}

# expect_only_looks_added PLAIN FIDGETY compares the scripts of a show without --fidget and with it.
expect_only_looks_added() {
  grep -q 'look right' "$2"
  test "$(deeds "$2")" = "$(deeds "$1")"
}

# Each tick's squares and deeds, with any look read as a shoelace.
deeds() {
  sed -E 's/look (left|right)/tie a shoelace/g' "$1" | awk -F '  +' '/^[0-9]+  / { print $1, $2, $4, $5, $7 }'
}
