// How the command words its list of close calls.
import server/scenarios
import /src/main { expect_printed }

fn two_errands(title: Str, rows: [Str], post: Char, shop: Char) -> Text {
  """
    title {title}
    plan
      {rows.join("\n  ")}
    neighbor Ada at A
      post a letter at {post}
    neighbor Bert at B
      buy a paper at {shop}
    """
}

test "a pillar isn't the only thing between them if a wall is too" with scenarios {
  set_time_limit(120s)
  rows = ["#######", "#A.ooM#", "#...###", "#N...B#", "#######"]
  expect_printed(two_errands("Behind the Pillars", rows, post: 'B', shop: 'A'), """
    Behind the Pillars
    11 ticks unseen, with 1 close call. They never meet.

     1. Tick 6: A pillar stands between them.
        Had Ada been 1 tick late, Bert would have seen Ada, 4 steps away.

    """)
}

test "a pillar's card has no Only if the watcher is facing away as well" with scenarios {
  set_time_limit(120s)
  rows = ["#######", "#A...M#", "#..o..#", "#N...B#", "#######"]
  expect_printed(two_errands("One Pillar", rows, post: 'M', shop: 'N'), """
    One Pillar
    8 ticks unseen, with 1 close call. They never meet.

     1. Tick 2: A pillar stands between them.
        Had Bert been 1 tick late, Bert would have seen Ada, 3 steps away.

    """)
}

test "a pillar or a corner that's all that hides them keeps its Only" with scenarios {
  set_time_limit(120s)
  rows = ["#########", "#A.....M#", "#..o#...#", "#N.....B#", "#########"]
  expect_printed(two_errands("Pillar and Wall", rows, post: 'M', shop: 'N'), """
    Pillar and Wall
    15 ticks unseen, with 2 close calls. They never meet.

     1. Tick 3: Only a pillar stands between them.
        Had Ada been 1 tick late, Bert would have seen Ada, 3 steps away.

     2. Tick 9: Only a corner hides Bert.
        Had Bert been 1 tick late, Ada would have seen Bert, 3 steps away.

    """)
}

test "a stub of wall gets its Only from either side" with scenarios {
  set_time_limit(120s)
  rows = ["#######", "#A...M#", "#..#..#", "#N...B#", "#######"]
  expect_printed(two_errands("The Stub", rows, post: 'B', shop: 'A'), """
    The Stub
    17 ticks unseen, with 3 close calls. They never meet.

     1. Tick 7: Bert is looking the other way.
        Had Ada been 1 tick late, Bert would have seen Ada, 1 step away.

     2. Tick 1: Only a corner hides Bert.
        Had Ada been 1 tick late, Ada would have seen Bert, 5 steps away.

     3. Tick 13: Only a corner hides Ada.
        Had Ada been 1 tick late, Bert would have seen Ada, 5 steps away.

    """)
}

test "a bump is missed by a whisker, and not by looking the other way" with scenarios {
  set_time_limit(120s)
  rows = ["########", "#A..##M#", "#......#", "#N....B#", "########"]
  expect_printed(two_errands("Two Walls", rows, post: 'B', shop: 'A'), """
    Two Walls
    14 ticks unseen, with 2 close calls. They never meet.

     1. Tick 4: They miss each other by a whisker.
        Had Ada been 1 tick late, they would have bumped into each other.

     2. Tick 13: A corner hides Ada.
        Had Ada been 1 tick late, Bert would have seen Ada, 6 steps away.

    """)
}

test "a whisker is listed with the other cards" with scenarios {
  set_time_limit(120s)
  rows = ["#########", "#A.....M#", "#..o.o..#", "#N.....B#", "#########"]
  expect_printed(two_errands("The Whisker", rows, post: 'B', shop: 'A'), """
    The Whisker
    19 ticks unseen, with 3 close calls. They never meet.

     1. Tick 8: They miss each other by a whisker.
        Had Bert been 1 tick late, they would have bumped into each other.

     2. Tick 2: A pillar stands between them.
        Had Ada been 1 tick late, Ada would have seen Bert, 5 steps away.

     3. Tick 14: Only a pillar stands between them.
        Had Ada been 1 tick late, Bert would have seen Ada, 5 steps away.

    """)
}

test "a whisker is listed with the other cards on a plan with no outer wall" with scenarios {
  set_time_limit(120s)
  rows = [
    "A...o....M", "..........", "..o....o..", "..........", "....o.....", "..........",
    "..o....o..", "..........", "..........", "N...o....B",
  ]
  expect_printed(two_errands("The Colonnade", rows, post: 'M', shop: 'N'), """
    The Colonnade
    31 ticks unseen, with 4 close calls. They never meet.

     1. Tick 15: They miss each other by a whisker.
        Had Ada been 1 tick late, they would have bumped into each other.

     2. Tick 8: A pillar stands between them.
        Had Ada been 1 tick late, Ada would have seen Bert, 4 steps away.

     3. Tick 21: Only a pillar stands between them.
        Had Ada been 1 tick late, Bert would have seen Ada, 6 steps away.

     4. Tick 27: Only a pillar stands between them.
        Had Ada been 1 tick late, Bert would have seen Ada, 17 steps away.

    """)
}
