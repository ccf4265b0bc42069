// One narrow corridor, one broom cupboard, and two people who each need the other end.
title The Broom Cupboard

plan
  ###############
  #A..###C###..B#
  #...###+###...#
  #...+.....+...#
  #S..#######..U#
  ###############

neighbor Mrs. Plum at A
  return the umbrella at U facing east
  go home at A for 1

neighbor Mr. Quill at B
  borrow some sugar at S facing west
  go home at B for 1
