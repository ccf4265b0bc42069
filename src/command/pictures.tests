// The picture that the command saves, and whether it shows what the printed words say.
import server/scenarios { read_file, run_command }
import /src/main { errand, expect_printed, next_door, visits, with_tool }
import /src/picture/continuity
import /src/printout { Printout }
import /src/proofreader
import /src/rehearsal

// Plays the scene, expects the saved picture to show what the printed words say, and returns those.
fn watch(scene_text: Str, options: Str = "") -> Printout {
  words =
    Printout.parse(run_command("- --script -o film.svg {options}".trim(), input: scene_text).stdout)
  picture = read_file("film.svg") else panic("the picture was saved")
  continuity.expect_same_show(scene_text, words, picture, has_cones: options.contains("--cones"))
  words
}

test "the saved picture and the printed words tell the same true story" with scenarios {
  set_time_limit(120s)
  with_tool(() => {
    words = watch(visits, "--cones")
    expect words.calls.size >= 2
    proofreader.expect_true_words(visits, words)
  })
}

test "cones are drawn only when they're asked for" with scenarios {
  with_tool(() => {
    expect run_command("errand").stdout.count("<clipPath") == 0
    expect run_command("errand --cones").stdout.count("<clipPath") == 2
  })
}

test "--fidget goes with the other options, and the picture and the words have its looks"
    with scenarios {
  set_time_limit(120s)
  scene_text = visits
    .replace("at B for 2", "at B for 2 after \"nap\"")
    .replace("  post", "  nap at B for 20\n  post")
  options = "--cones --seed 3 --effort 2"
  with_tool(() => {
    plain = Printout.parse(run_command("- --script -o a.svg {options}", input: scene_text).stdout)
    words = watch(scene_text, "{options} --fidget")
    expect words.tracks[0].doings.has("look right")
    proofreader.expect_true_words(scene_text, words, without_looks: plain)
  })
}

test "a label doesn't hide the neighbor who's just behind its owner in a close call"
    with scenarios {
  set_time_limit(120s)
  scene_text = """
    plan
      ###################
      #A..#....M....#..B#
      #...+..o...o..+...#
      #K..#.........#..P#
      ##+###+#####+###+##
      #.................#
      ###################
    neighbor Ada at A
      feed the parrot at A
      hunt for her glasses at P for 10
    neighbor Bert at B
      fetch the coal at B for 10 facing northeast
    """

  list = """
    Forever Just Missing Each Other
    41 ticks unseen, with 4 close calls. They never meet.

     1. Tick 28: Ada is looking the other way.
        Had Bert been 1 tick late, Ada would have seen Bert, 1 step away.

     2. Tick 15: Only a pillar stands between them.
        Had Ada been 1 tick late, Bert would have seen Ada, 4 steps away.

     3. Tick 21: One door closes just as another opens.
        Had Bert been 1 tick late, Bert would have seen Ada, 4 steps away.

     4. Tick 9: A corner hides Bert.
        Had Bert been 1 tick late, Ada would have seen Bert, 7 steps away.

    """

  expect_printed(scene_text, list)
  with_tool(() => { _ = watch(scene_text) })
}

test "a label doesn't hide the ghost on wash day" with scenarios {
  set_time_limit(120s)
  with_tool(() => {
    expect watch(rehearsal.wash_day, "--seed 26").calls.any(call => call.tick == 119)
  })
}

test "capitals fit the title, the errand list and a label" with scenarios {
  capitals = next_door(
    ["ПОКОРМИТЬ ШУМНУЮ МЫШЬ at A for 6"],
    ["MOW THE COMMON MEADOW at B", "WAVE AT THE MAN FROM THE WATER COMPANY at B"],
    title: "THE MAN WHO WOULD NOT SAY GOOD MORNING TO MRS. MUMM",
  )

  expect_printed(capitals, """
    THE MAN WHO WOULD NOT SAY GOOD MORNING TO MRS. MUMM
    7 ticks unseen, with 0 close calls. They never meet.

    """)

  with_tool(() => { _ = watch(capitals) })
}
