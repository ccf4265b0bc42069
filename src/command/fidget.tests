// What --fidget does to the script.
import server/scenarios { run_command }
import /src/main { expect_printed, next_door, with_tool }

test "with --fidget a waiting neighbor looks left and then right, and without it never"
    with scenarios {
  scene_text = next_door(
    ["take a bath at A for 9"],
    ["run the tap at B for 2 after \"take a bath\""],
    title: "The Bath",
    facing: (:south, :south),
  )

  script = """
    The Bath
    12 ticks unseen, with 0 close calls. They never meet.

    Cues
    Tick 10: Bert begins "run the tap", 1 tick after Ada finishes "take a bath".

    tick  Ada  facing  doing        Bert  facing  doing
    0     2,2  south   start        4,2   south   start
    1     2,2  south   take a bath  4,2   south   tie a shoelace
    2     2,2  south   take a bath  4,2   south   tie a shoelace
    3     2,2  south   take a bath  4,2   south   tie a shoelace
    4     2,2  south   take a bath  4,2   east    look left
    5     2,2  south   take a bath  4,2   south   tie a shoelace
    6     2,2  south   take a bath  4,2   south   tie a shoelace
    7     2,2  south   take a bath  4,2   south   tie a shoelace
    8     2,2  south   take a bath  4,2   west    look right
    9     2,2  south   take a bath  4,2   south   tie a shoelace
    10    2,2  south   all done     4,2   south   run the tap
    11    2,2  south   all done     4,2   south   run the tap

    """

  expect_printed(scene_text, script, "--script --fidget")

  plain_script = """
    The Bath
    12 ticks unseen, with 0 close calls. They never meet.

    Cues
    Tick 10: Bert begins "run the tap", 1 tick after Ada finishes "take a bath".

    tick  Ada  facing  doing        Bert  facing  doing
    0     2,2  south   start        4,2   south   start
    1     2,2  south   take a bath  4,2   south   tie a shoelace
    2     2,2  south   take a bath  4,2   south   tie a shoelace
    3     2,2  south   take a bath  4,2   south   tie a shoelace
    4     2,2  south   take a bath  4,2   south   tie a shoelace
    5     2,2  south   take a bath  4,2   south   tie a shoelace
    6     2,2  south   take a bath  4,2   south   tie a shoelace
    7     2,2  south   take a bath  4,2   south   tie a shoelace
    8     2,2  south   take a bath  4,2   south   tie a shoelace
    9     2,2  south   take a bath  4,2   south   tie a shoelace
    10    2,2  south   all done     4,2   south   run the tap
    11    2,2  south   all done     4,2   south   run the tap

    """

  expect_printed(scene_text, plain_script, "--script")
}

test "a wait of four ticks has no look, and one of five does" with scenarios {
  scene_text = next_door(
    ["sing at A for 4", "bow at A for 1 after \"applaud\""],
    ["applaud at B for 5 after \"sing\""],
    title: "Taking Turns",
    facing: (:north, :west),
  )

  script = """
    Taking Turns
    11 ticks unseen, with 0 close calls. They never meet.

    Cues
    Tick 5: Bert begins "applaud", 1 tick after Ada finishes "sing".
    Tick 10: Ada begins "bow", 1 tick after Bert finishes "applaud".

    tick  Ada  facing  doing           Bert  facing  doing
    0     2,2  north   start           4,2   west    start
    1     2,2  north   sing            4,2   west    tie a shoelace
    2     2,2  north   sing            4,2   west    tie a shoelace
    3     2,2  north   sing            4,2   west    tie a shoelace
    4     2,2  north   sing            4,2   west    tie a shoelace
    5     2,2  north   tie a shoelace  4,2   west    applaud
    6     2,2  north   tie a shoelace  4,2   west    applaud
    7     2,2  north   tie a shoelace  4,2   west    applaud
    8     2,2  west    look left       4,2   west    applaud
    9     2,2  north   tie a shoelace  4,2   west    applaud
    10    2,2  north   bow             4,2   west    all done

    """

  expect_printed(scene_text, script, "--script --fidget")
}

test "each wait starts afresh, with a look to the left" with scenarios {
  scene_text = next_door(
    ["play the tuba at A for 13", "play an encore at A for 8"],
    [
      "groan at B for 1 after \"play the tuba\" within 1",
      "go to bed at B for 1 after \"play an encore\"",
    ],
    title: "The Recital",
    facing: (:south, :northeast),
  )

  script = """
    The Recital
    23 ticks unseen, with 0 close calls. They never meet.

    Cues
    Tick 14: Bert begins "groan", 1 tick after Ada finishes "play the tuba".
    Tick 22: Bert begins "go to bed", 1 tick after Ada finishes "play an encore".

    tick  Ada  facing  doing           Bert  facing     doing
    0     2,2  south   start           4,2   northeast  start
    1     2,2  south   play the tuba   4,2   northeast  tie a shoelace
    2     2,2  south   play the tuba   4,2   northeast  tie a shoelace
    3     2,2  south   play the tuba   4,2   northeast  tie a shoelace
    4     2,2  south   play the tuba   4,2   northwest  look left
    5     2,2  south   play the tuba   4,2   northeast  tie a shoelace
    6     2,2  south   play the tuba   4,2   northeast  tie a shoelace
    7     2,2  south   play the tuba   4,2   northeast  tie a shoelace
    8     2,2  south   play the tuba   4,2   southeast  look right
    9     2,2  south   play the tuba   4,2   northeast  tie a shoelace
    10    2,2  south   play the tuba   4,2   northeast  tie a shoelace
    11    2,2  south   play the tuba   4,2   northeast  tie a shoelace
    12    2,2  south   play the tuba   4,2   northwest  look left
    13    2,2  south   play the tuba   4,2   northeast  tie a shoelace
    14    2,2  south   play an encore  4,2   northeast  groan
    15    2,2  south   play an encore  4,2   northeast  tie a shoelace
    16    2,2  south   play an encore  4,2   northeast  tie a shoelace
    17    2,2  south   play an encore  4,2   northeast  tie a shoelace
    18    2,2  south   play an encore  4,2   northwest  look left
    19    2,2  south   play an encore  4,2   northeast  tie a shoelace
    20    2,2  south   play an encore  4,2   northeast  tie a shoelace
    21    2,2  south   play an encore  4,2   northeast  tie a shoelace
    22    2,2  south   all done        4,2   northeast  go to bed

    """

  expect_printed(scene_text, script, "--script --fidget")
}

test "someone who's all done doesn't look about" with scenarios {
  scene_text = next_door(
    ["knit at A for 10"],
    ["yawn at B for 1"],
    title: "Early to Bed",
    facing: (:south, :south),
  )

  script = """
    Early to Bed
    11 ticks unseen, with 0 close calls. They never meet.

    tick  Ada  facing  doing  Bert  facing  doing
    0     2,2  south   start  4,2   south   start
    1     2,2  south   knit   4,2   south   yawn
    2     2,2  south   knit   4,2   south   all done
    3     2,2  south   knit   4,2   south   all done
    4     2,2  south   knit   4,2   south   all done
    5     2,2  south   knit   4,2   south   all done
    6     2,2  south   knit   4,2   south   all done
    7     2,2  south   knit   4,2   south   all done
    8     2,2  south   knit   4,2   south   all done
    9     2,2  south   knit   4,2   south   all done
    10    2,2  south   knit   4,2   south   all done

    """

  expect_printed(scene_text, script, "--script --fidget")
}

test "nobody looks about on the last tick before they turn" with scenarios {
  scene_text = next_door(
    ["take a bath at A for 9"],
    ["run the tap at B for 1 facing south after \"take a bath\""],
    title: "About Face",
    facing: (:south, :north),
  )

  script = """
    About Face
    11 ticks unseen, with 0 close calls. They never meet.

    Cues
    Tick 10: Bert begins "run the tap", 1 tick after Ada finishes "take a bath".

    tick  Ada  facing  doing        Bert  facing  doing
    0     2,2  south   start        4,2   north   start
    1     2,2  south   take a bath  4,2   north   tie a shoelace
    2     2,2  south   take a bath  4,2   north   tie a shoelace
    3     2,2  south   take a bath  4,2   north   tie a shoelace
    4     2,2  south   take a bath  4,2   west    look left
    5     2,2  south   take a bath  4,2   north   tie a shoelace
    6     2,2  south   take a bath  4,2   north   tie a shoelace
    7     2,2  south   take a bath  4,2   north   tie a shoelace
    8     2,2  south   take a bath  4,2   north   tie a shoelace
    9     2,2  south   take a bath  4,2   east    tie a shoelace
    10    2,2  south   all done     4,2   south   run the tap

    """

  expect_printed(scene_text, script, "--script --fidget")
}

test "--help mentions --fidget" with scenarios {
  with_tool(() => { expect run_command("--help").stdout.contains("--fidget") })
}
