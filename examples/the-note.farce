// A plot, in cues. Ada leaves a note, Bert answers it, and each does some snooping on the way.
title The Note

plan
  ###################
  #A..#....M....#..B#
  #...+..o...o..+...#
  #K..#.........#..P#
  ##+###+#####+###+##
  #.................#
  ###################

neighbor Ada at A
  leave a note at M facing north
  hunt for her glasses at K for 12
  find his answer at M facing north after "write an answer"

neighbor Bert at B
  read the note at M for 2 facing north after "leave a note" within 4
  write an answer at M for 2 during "hunt for her glasses"
  feed the parrot at P

meet at M
