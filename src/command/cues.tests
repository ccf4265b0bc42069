// How the command plays cues and lists them. Those that it refuses are in refusals.tests.
import server/scenarios
import /src/main { expect_printed, next_door }

test "a wait for a cue is a shoelace, and the cues come before the script" with scenarios {
  scene_text = next_door(
    ["knock at A for 2"],
    ["knock back at B for 3 after \"knock\""],
    title: "Knock Knock",
    facing: (:south, :south),
  )

  list = """
    Knock Knock
    6 ticks unseen, with 0 close calls. They never meet.

    Cues
    Tick 3: Bert begins "knock back", 1 tick after Ada finishes "knock".

    tick  Ada  facing  doing     Bert  facing  doing
    0     2,2  south   start     4,2   south   start
    1     2,2  south   knock     4,2   south   tie a shoelace
    2     2,2  south   knock     4,2   south   tie a shoelace
    3     2,2  south   all done  4,2   south   knock back
    4     2,2  south   all done  4,2   south   knock back
    5     2,2  south   all done  4,2   south   knock back

    """

  expect_printed(scene_text, list, "--script")
}

test "the neighbor whose errand is named may be the one who waits" with scenarios {
  scene_text = """
    title The Bell
    plan
      ###########
      #A#B.....M#
      ###########
    neighbor Ada at A
      ring the bell at A for 2
      look after "Tiddles" at A for 6
    neighbor Bert at B
      answer the door at M for 2 after "ring the bell" within 4
    """

  list = """
    The Bell
    10 ticks unseen, with 0 close calls. They never meet.

    Cues
    Tick 7: Bert begins "answer the door", 4 ticks after Ada finishes "ring the bell".

    """

  expect_printed(scene_text, list)
}

test "cues run both ways, and on a tie the first neighbor's is listed first" with scenarios {
  scene_text = """
    title The Tuba
    plan
      #######
      #A#M.B#
      #######
    neighbor Ada at A
      play the tuba at A for 4
      listen at the wall at A for 2 facing east during "listen at the wall"
    neighbor Bert at B
      bang on the wall at M for 2 facing west during "play the tuba"
      listen at the wall at M for 2 facing west during "listen at the wall"
    """

  list = """
    The Tuba
    7 ticks unseen, with 0 close calls. They never meet.

    Cues
    Tick 3: Bert begins "bang on the wall", during Ada's "play the tuba".
    Tick 5: Ada begins "listen at the wall", during Bert's "listen at the wall".
    Tick 5: Bert begins "listen at the wall", during Ada's "listen at the wall".

    """

  expect_printed(scene_text, list)
}

test "a during on the very next square is played" with scenarios {
  scene_text = """
    title Back to Back
    plan
      ####
      #AB#
      ####
    neighbor Ada at A facing west
      dust at A for 4 facing west
    neighbor Bert at B facing east
      polish at B for 4 facing east during "dust"
    """

  expect_printed(scene_text, """
    Back to Back
    5 ticks unseen, with 0 close calls. They never meet.

    Cues
    Tick 1: Bert begins "polish", during Ada's "dust".

    """)
}
