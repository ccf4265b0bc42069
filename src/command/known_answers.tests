// Whole answers that the command is known to give, with the film to the byte. A change that's meant
// to alter a film has to look at the new one, and then put its digest here and in test/loose.sh.
import codec
import sha256
import server/scenarios { CommandResult, read_file, run_command, write_file }
import /src/main { failure, with_tool }

fn film_digest() -> Text {
  codec.hex(sha256.sha256(read_file("film.svg") else panic("the film was saved")))
}

test "a meeting that's read from standard input has its known script and film" with scenarios {
  scene_text = """
    title The Landing
    plan
      #######
      #A+M+B#
      #######
    neighbor Ada at A facing east
      wind the clock at A for 2 facing east
    neighbor Bert at B facing west
      pick up the post at M for 2 facing west
    meet at M
    """

  script = """
    The Landing
    7 ticks unseen, with 1 close call. They meet on tick 7.

     1. Tick 4: A door is shut just in time.
        Had Bert been 1 tick late, Ada would have seen Bert, 1 step away.

    tick  Ada  facing     doing           Bert  facing  doing
    0     2,2  east       start           6,2   west    start
    1     2,2  east       wind the clock  5,2   west    walk
    2     2,2  east       wind the clock  4,2   west    walk
    3     2,2  north      tie a shoelace  3,2   north   walk
    4     2,2  northeast  tie a shoelace  4,2   north   walk
    5     2,2  northeast  tie a shoelace  4,2   west    pick up the post
    6     2,2  northeast  tie a shoelace  4,2   west    pick up the post
    7     3,2  east       meet at last    4,2   west    meet at last

    """

  with_tool(() => {
    expect run_command("- -o film.svg --script", input: scene_text)
      == CommandResult { stdout: script }
    expect film_digest() == "36cf0583620102ebdc8160b5808ce1adff612cd46878a75e12c655f086eb8514"
  })
}

test "a seed, an effort and cones give their known list and film" with scenarios {
  set_time_limit(120s)
  scene_text = """
    title The Morning Post
    plan
      #############
      #A.#..M..#.B#
      #..+..o..+..#
      #..#.....#..#
      #############
    neighbor Ada at A facing south
      check the post at M for 4 facing north
      go home at A for 3
    neighbor Bert at B
      check the post at M for 3
      go home at B for 3
    meet at M
    """

  list = """
    The Morning Post
    46 ticks unseen, with 6 close calls. They meet on tick 46.

     1. Tick 11: They miss each other by a whisker.
        Had Bert been 1 tick late, they would have bumped into each other.

     2. Tick 17: A door is shut just in time.
        Had Bert been 1 tick late, Ada would have seen Bert, 2 steps away.

     3. Tick 28: Only a pillar stands between them.
        Had Ada been 1 tick late, Bert would have seen Ada, 2 steps away.

     4. Tick 45: Only a pillar stands between them.
        Had Bert been 1 tick late, Ada would have seen Bert, 2 steps away.

     5. Tick 35: A door is shut just in time.
        Had Ada been 1 tick late, Bert would have seen Ada, 4 steps away.

     6. Tick 5: Only a pillar stands between them.
        Had Ada been 1 tick late, Ada would have seen Bert, 5 steps away.

    """

  with_tool(() => {
    write_file("scene.farce", scene_text)
    expect run_command("scene.farce -o film.svg --seed 3 --effort 2 --cones")
      == CommandResult { stdout: list }
    expect film_digest() == "96354abdc5e0086df8fb7fe703311bd7e24bad7922c716fc870ae343889f46b6"
  })
}

// The plan is this row between two walls, and the `cast` follows it.
fn expect_nothing_written(row: Str, cast: [Str], refusal: CommandResult, out: Str = "film.svg") {
  wall = "#".repeat(row.size)
  scene_text = "plan\n  {wall}\n  {row}\n  {wall}\n{cast.join("\n")}\n"
  with_tool(() => {
    write_file("scene.farce", scene_text)
    expect run_command("scene.farce -o {out}") == refusal
    expect read_file("film.svg") is none and read_file("scene.farce") == scene_text
  })
}

test "nothing is written if one can see the other from the start" with scenarios {
  cast = ["neighbor Ada at A facing east", "  knit at A for 3", "neighbor Bert at B facing east"]
  expect_nothing_written("#A.B#", cast, failure(1, "one neighbor can see the other from the start"))
}

test "nothing is written if there's no way to play the scene" with scenarios {
  cast = [
    "neighbor Ada at A",
    "  knit at A for 2",
    "  post a letter at M for 1",
    "neighbor Bert at B",
    "  yawn at B for 1",
  ]

  message = "there's no way to play this scene unseen. Try another door, a pillar or an alcove. "
    + "At best, Ada finished 1 of 2 errands and Bert finished 1 of 1 errand"
  expect_nothing_written("#A+BM#", cast, failure(1, message))
}

test "nothing is written if the search gives up" with scenarios {
  set_time_limit(120s)
  cast = ["neighbor Ada at A", "  hibernate at A for 2000000000", "neighbor Bert at B"]
  message = "the search gave up, though there may be a way. Try a higher --effort. "
    + "At best, Ada finished 0 of 1 errand and Bert finished 0 of 0 errands"
  expect_nothing_written("#A#B#", cast, failure(1, message))
}

test "nothing is written if a neighbor can't get to the meeting" with scenarios {
  cast = ["neighbor Ada at A", "  knit at A for 3", "neighbor Bert at B", "meet at M"]
  expect_nothing_written("#AM#B#", cast, failure(1, "Bert has no way to get to the meeting"))
}

test "nothing is written if the film would replace the scene" with scenarios {
  cast = ["neighbor Ada at A", "  knit at A for 3", "neighbor Bert at B"]
  expect_nothing_written(
    "#A#B#",
    cast,
    failure(2, "--out would overwrite the scene"),
    out: "./scene.farce",
  )
}
