// Two flats, a hall with pillars, a post room, a laundry and a yard.
title Wash Day at Number Nine

plan
  #######################
  #A....#....M....#....B#
  #.....#.........#.....#
  #..K..+..o...o..+..P..#
  #.....#.........#.....#
  ###+###....F....###+###
  #.....#.........#.....#
  #.....+..o...o..+.....#
  #W....#.........#....C#
  #.....####+#+####.....#
  ###+###....#....###+###
  #..........+..........#
  #.L..o.....#.....o..D.#
  #######################

neighbor Ada at A facing east
  check the post at M facing north
  fetch the coal at C facing east
  start the wash at W for 4 facing west
  put the kettle on at K

neighbor Bert at B facing west
  take out the bins at D facing south
  peg out the socks at L for 4 facing south
  check the post at M facing north
  feed the parrot at P

meet at F
