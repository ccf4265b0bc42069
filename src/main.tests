// These tests run the real main on a simulated machine.
import server/scenarios { CommandResult, read_file, run_command, start_command }
import ./picture/continuity
import ./pose { Facing }
import ./printout { Printout }
import ./proofreader
import ./rehearsal
import ./sketch { Sketch }

const errand = """
  plan
    AM#B
  neighbor Ada at A facing east
    post at M for 1 facing east
  neighbor Bert at B facing east
  """

const visits = """
  plan
    A+..o.
    ##...#
    M..#+B
  neighbor Tom & <Co> at A
    borrow Bert's "sugar" at B for 2
  neighbor Bert at B
    post at M for 1 facing west
  meet at M
  """

pub fn with_tool(commands: fn()) {
  scenarios.run(main, autostart: false, files: [("errand", errand)], commands)
}

pub fn failure(exit_code: u8, message: Str) -> CommandResult {
  CommandResult { exit_code, stderr: "farce: {message}\n" }
}

// The scene plays with these options, and this is all that's printed.
pub fn expect_printed(scene_text: Str, words: Str, options: Str = "") {
  with_tool(() => {
    expect run_command("- -o film.svg {options}".trim(), input: scene_text)
      == CommandResult { stdout: words }
  })
}

// Ada is on A and Bert on B, with a wall between them. With no title, her first errand is on
// line 6.
pub fn next_door(
  ada: [Str],
  bert: [Str],
  title: Str? = none,
  facing: (Facing, Facing)? = none,
) -> Text {
  heading: Text = if title is some(words) { "title {words}\n" } else { "" }
  (hers, his): (Text, Text) = if facing is some((one, other)) {
    (" facing {one.name}", " facing {other.name}")
  } else {
    ("", "")
  }

  """
    {heading}plan
      #####
      #A#B#
      #####
    neighbor Ada at A{hers}
      {ada.join("\n  ")}
    neighbor Bert at B{his}
      {bert.join("\n  ")}
    """
}

test "prints the script" with scenarios {
  script = """
    Forever Just Missing Each Other
    3 ticks unseen, with 0 close calls. They never meet.

    tick  Ada  facing  doing  Bert  facing  doing
    0     1,1  east    start  4,1   east    start
    1     2,1  east    walk   4,1   east    all done
    2     2,1  east    post   4,1   east    all done

    """

  with_tool(() => {
    expect run_command("errand --script -o a.svg") == CommandResult { stdout: script }
    expect run_command("- --script -o a.svg", input: errand) == CommandResult { stdout: script }
  })
}

test "without --out, the picture is printed and the list goes to standard error" with scenarios {
  arguments = each("errand", "errand --script")
  with_tool(() => {
    list = run_command("{arguments} -o a.svg").stdout
    picture = read_file("a.svg") else panic("the picture was saved")
    expect picture.starts_with("<svg ") and picture.ends_with("</svg>\n")
    expect run_command(arguments) == CommandResult { stdout: picture, stderr: list }
  })
}

// Plays the scene, expects the saved picture to show what the printed words say, and returns those.
fn watch(scene_text: Str, options: Str = "") -> Printout {
  words =
    Printout.parse(run_command("- --script -o film.svg {options}".trim(), input: scene_text).stdout)
  picture = read_file("film.svg") else panic("the picture was saved")
  continuity.expect_same_show(scene_text, words, picture, has_cones: options.contains("--cones"))
  words
}

test "the saved picture and the printed words tell the same true story" with scenarios {
  set_time_limit(120s)
  with_tool(() => {
    words = watch(visits, "--cones")
    expect words.calls.size >= 2
    proofreader.expect_true_words(visits, words)
  })
}

test "--seed and --effort reach the search" with scenarios {
  set_time_limit(120s)

  // With this seed, leaving out either option gives another show.
  show = director.direct(scene_file.parse(visits), 3, Budget.for_effort(2))
  with_tool(() => {
    expect run_command("- --script --seed 3 --effort 2 -o a.svg", input: visits).stdout
      .ends_with(report.script(show))
  })
}

test "an --effort that's out of range is told the real range" with scenarios {
  effort = each(-1, 0, 256)
  with_tool(() => {
    expect run_command("errand --effort={effort}")
      == failure(2, "--effort must be 1 to 255 (see --help)")
  })
}

test "cones are drawn only when they're asked for" with scenarios {
  with_tool(() => {
    expect run_command("errand").stdout.count("<clipPath") == 0
    expect run_command("errand --cones").stdout.count("<clipPath") == 2
  })
}

test "the picture never replaces the scene" with scenarios {
  with_tool(() => {
    expect run_command("errand -o ./errand") == failure(2, "--out would overwrite the scene")
    expect read_file("errand") == errand
  })
}

test "a picture that can't be saved exits with 3" with scenarios {
  with_tool(() => { expect run_command("errand -o nowhere/a.svg").exit_code == 3 })
}

test "a scene that can't be read exits with 2" with scenarios {
  with_tool(() => {
    expect run_command("x") == failure(2, "\"x\": no such file or folder")
    expect run_command("-", input: errand.replace("at M", "at Q"))
      == failure(2, "line 4: the plan has no place marked Q")
    expect run_command("-", input: "") == failure(2, "the scene has no plan")
  })
}

test "a scene that can't be played exits with 1" with scenarios {
  with_tool(() => {
    expect run_command("-", input: errand.replace("AM#B", "A#MB"))
      == failure(1, "Ada has no way to get to 'post'")
    expect run_command("-", input: errand.replace("AM#B", "AM.B"))
      == failure(1, "one neighbor can see the other from the start")
    expect run_command("-", input: errand.replace("for 1", "for 2000000000")).stderr
      .starts_with("farce: the search gave up, though there may be a way.")
    expect run_command("-", input: errand.replace("AM#B", "A+BM")) == failure(
      1,
      "there's no way to play this scene unseen. Try another door, a pillar or an alcove. "
        + "At best, Ada finished 0 of 1 errand and Bert finished 0 of 0 errands",
    )
  })
}

test "an impossible scene says how far each neighbor got" with scenarios {
  blocked = errand.replace("AM#B", "A+BM").replace("  post", "  rest at A\n  post")
  with_tool(() => {
    expect run_command("-", input: blocked).stderr
      .ends_with("At best, Ada finished 1 of 2 errands and Bert finished 0 of 0 errands\n")
  })
}

test "a reader that goes away ends the tool with 141" with scenarios {
  with_tool(() => {
    process = start_command("errand")
    process.close_output()
    expect process.wait_for_exit(1m) == 141
  })
}

fn two_errands(title: Str, rows: [Str], post: Char, shop: Char) -> Text {
  """
    title {title}
    plan
      {rows.join("\n  ")}
    neighbor Ada at A
      post a letter at {post}
    neighbor Bert at B
      buy a paper at {shop}
    """
}

test "a pillar isn't the only thing between them if a wall is too" with scenarios {
  set_time_limit(120s)
  rows = ["#######", "#A.ooM#", "#...###", "#N...B#", "#######"]
  expect_printed(two_errands("Behind the Pillars", rows, post: 'B', shop: 'A'), """
    Behind the Pillars
    11 ticks unseen, with 1 close call. They never meet.

     1. Tick 6: A pillar stands between them.
        Had Ada been 1 tick late, Bert would have seen Ada, 4 steps away.

    """)
}

test "a pillar's card has no Only if the watcher is facing away as well" with scenarios {
  set_time_limit(120s)
  rows = ["#######", "#A...M#", "#..o..#", "#N...B#", "#######"]
  expect_printed(two_errands("One Pillar", rows, post: 'M', shop: 'N'), """
    One Pillar
    8 ticks unseen, with 1 close call. They never meet.

     1. Tick 2: A pillar stands between them.
        Had Bert been 1 tick late, Bert would have seen Ada, 3 steps away.

    """)
}

test "a pillar or a corner that's all that hides them keeps its Only" with scenarios {
  set_time_limit(120s)
  rows = ["#########", "#A.....M#", "#..o#...#", "#N.....B#", "#########"]
  expect_printed(two_errands("Pillar and Wall", rows, post: 'M', shop: 'N'), """
    Pillar and Wall
    15 ticks unseen, with 2 close calls. They never meet.

     1. Tick 3: Only a pillar stands between them.
        Had Ada been 1 tick late, Bert would have seen Ada, 3 steps away.

     2. Tick 9: Only a corner hides Bert.
        Had Bert been 1 tick late, Ada would have seen Bert, 3 steps away.

    """)
}

test "a stub of wall gets its Only from either side" with scenarios {
  set_time_limit(120s)
  rows = ["#######", "#A...M#", "#..#..#", "#N...B#", "#######"]
  expect_printed(two_errands("The Stub", rows, post: 'B', shop: 'A'), """
    The Stub
    17 ticks unseen, with 3 close calls. They never meet.

     1. Tick 7: Bert is looking the other way.
        Had Ada been 1 tick late, Bert would have seen Ada, 1 step away.

     2. Tick 1: Only a corner hides Bert.
        Had Ada been 1 tick late, Ada would have seen Bert, 5 steps away.

     3. Tick 13: Only a corner hides Ada.
        Had Ada been 1 tick late, Bert would have seen Ada, 5 steps away.

    """)
}

test "a bump is missed by a whisker, and not by looking the other way" with scenarios {
  set_time_limit(120s)
  rows = ["########", "#A..##M#", "#......#", "#N....B#", "########"]
  expect_printed(two_errands("Two Walls", rows, post: 'B', shop: 'A'), """
    Two Walls
    14 ticks unseen, with 2 close calls. They never meet.

     1. Tick 4: They miss each other by a whisker.
        Had Ada been 1 tick late, they would have bumped into each other.

     2. Tick 13: A corner hides Ada.
        Had Ada been 1 tick late, Bert would have seen Ada, 6 steps away.

    """)
}

test "a whisker is listed with the other cards" with scenarios {
  set_time_limit(120s)
  rows = ["#########", "#A.....M#", "#..o.o..#", "#N.....B#", "#########"]
  expect_printed(two_errands("The Whisker", rows, post: 'B', shop: 'A'), """
    The Whisker
    19 ticks unseen, with 3 close calls. They never meet.

     1. Tick 8: They miss each other by a whisker.
        Had Bert been 1 tick late, they would have bumped into each other.

     2. Tick 2: A pillar stands between them.
        Had Ada been 1 tick late, Ada would have seen Bert, 5 steps away.

     3. Tick 14: Only a pillar stands between them.
        Had Ada been 1 tick late, Bert would have seen Ada, 5 steps away.

    """)
}

test "a whisker is listed with the other cards on a plan with no outer wall" with scenarios {
  set_time_limit(120s)
  rows = [
    "A...o....M", "..........", "..o....o..", "..........", "....o.....", "..........",
    "..o....o..", "..........", "..........", "N...o....B",
  ]
  expect_printed(two_errands("The Colonnade", rows, post: 'M', shop: 'N'), """
    The Colonnade
    31 ticks unseen, with 4 close calls. They never meet.

     1. Tick 15: They miss each other by a whisker.
        Had Ada been 1 tick late, they would have bumped into each other.

     2. Tick 8: A pillar stands between them.
        Had Ada been 1 tick late, Ada would have seen Bert, 4 steps away.

     3. Tick 21: Only a pillar stands between them.
        Had Ada been 1 tick late, Bert would have seen Ada, 6 steps away.

     4. Tick 27: Only a pillar stands between them.
        Had Ada been 1 tick late, Bert would have seen Ada, 17 steps away.

    """)
}

test "a cue has to name just one of the other neighbor's errands" with scenarios {
  own = next_door(["knock at A"], ["wake up at B", "knock back at B after \"wake up\""])
  twice = next_door(["knock at A", "knock at A for 5"], ["knock back at B after \"knock\""])
  with_tool(() => {
    expect run_command("- -o film.svg", input: own)
      == failure(2, "line 9: Ada has no errand \"wake up\"")
    expect run_command("- -o film.svg", input: twice)
      == failure(2, "line 9: Ada has more than one errand \"knock\"")
  })
}

test "cues that clash are listed, without those that have no part in it" with scenarios {
  letters = next_door(
    ["read his letter at A for 3 after \"write to her\"", "write to him at A for 3"],
    [
      "read her letter at B for 3 after \"write to him\"",
      "write to her at B for 3",
      "sigh at B for 3 after \"read his letter\"",
    ],
  )

  hiding = next_door(["hide at A for 4 during \"search the flat\""], ["search the flat at B for 3"])
  rally = next_door(
    ["serve at A", "volley at A after \"return\"", "smash at A"],
    [
      "return at B after \"serve\"",
      "duck at B after \"smash\"",
      "sulk at B after \"serve\" within 12",
    ],
  )

  with_tool(() => {
    expect run_command("- -o film.svg", input: letters)
      == failure(1, "the cues on lines 6 and 9 can't be kept")
    expect run_command("- -o film.svg", input: hiding)
      == failure(1, "the cue on line 6 can't be kept")
    expect run_command("-", input: rally)
      == failure(1, "the cues on lines 7, 10, 11 and 12 can't be kept")
  })
}

test "a clash is reported before any other reason" with scenarios {
  // Ada can't get to her errand, or else she can see Bert from the start.
  (row, place) = each(("#A#B#", "B"), ("#A.B#", "A"))
  text = next_door(["hide at {place} for 4 during \"seek\""], ["seek at B"])
    .replace("#A#B#", row)
    .replace("Ada at A", "Ada at A facing east")
  with_tool(() => {
    expect run_command("-", input: text) == failure(1, "the cue on line 6 can't be kept")
  })
}

test "a scene with cues that can't be played unseen suggests loosening one" with scenarios {
  note = """
    plan
      #######
      #A.M.B#
      #.....#
      #######
    neighbor Ada at A facing north
      leave a note at M for 1
    neighbor Bert at B facing north
      read the note at M for 1 after "leave a note" within 1
    """

  // To be in time, Bert would have to be on Ada's square while she writes. So she never begins.
  with_tool(() => {
    expect run_command("- -o film.svg", input: note) == failure(
      1,
      "there's no way to play this scene unseen. Try loosening a cue, or another door, a pillar or an alcove. "
        + "At best, Ada finished 0 of 1 errand and Bert finished 0 of 1 errand",
    )

    expect run_command("-", input: note.replace("A facing north", "A facing east"))
      == failure(1, "one neighbor can see the other from the start")
    expect run_command("-", input: note.replace("#.....#", "#######").replace("A.M", "A#M"))
      == failure(1, "Ada has no way to get to 'leave a note'")
  })
}

test "a wait for a cue is a shoelace, and the cues come before the script" with scenarios {
  scene_text = next_door(
    ["knock at A for 2"],
    ["knock back at B for 3 after \"knock\""],
    title: "Knock Knock",
    facing: (:south, :south),
  )

  list = """
    Knock Knock
    6 ticks unseen, with 0 close calls. They never meet.

    Cues
    Tick 3: Bert begins "knock back", 1 tick after Ada finishes "knock".

    tick  Ada  facing  doing     Bert  facing  doing
    0     2,2  south   start     4,2   south   start
    1     2,2  south   knock     4,2   south   tie a shoelace
    2     2,2  south   knock     4,2   south   tie a shoelace
    3     2,2  south   all done  4,2   south   knock back
    4     2,2  south   all done  4,2   south   knock back
    5     2,2  south   all done  4,2   south   knock back

    """

  expect_printed(scene_text, list, "--script")
}

test "the neighbor whose errand is named may be the one who waits" with scenarios {
  scene_text = """
    title The Bell
    plan
      ###########
      #A#B.....M#
      ###########
    neighbor Ada at A
      ring the bell at A for 2
      look after "Tiddles" at A for 6
    neighbor Bert at B
      answer the door at M for 2 after "ring the bell" within 4
    """

  list = """
    The Bell
    10 ticks unseen, with 0 close calls. They never meet.

    Cues
    Tick 7: Bert begins "answer the door", 4 ticks after Ada finishes "ring the bell".

    """

  expect_printed(scene_text, list)
}

test "cues run both ways, and on a tie the first neighbor's is listed first" with scenarios {
  scene_text = """
    title The Tuba
    plan
      #######
      #A#M.B#
      #######
    neighbor Ada at A
      play the tuba at A for 4
      listen at the wall at A for 2 facing east during "listen at the wall"
    neighbor Bert at B
      bang on the wall at M for 2 facing west during "play the tuba"
      listen at the wall at M for 2 facing west during "listen at the wall"
    """

  list = """
    The Tuba
    7 ticks unseen, with 0 close calls. They never meet.

    Cues
    Tick 3: Bert begins "bang on the wall", during Ada's "play the tuba".
    Tick 5: Ada begins "listen at the wall", during Bert's "listen at the wall".
    Tick 5: Bert begins "listen at the wall", during Ada's "listen at the wall".

    """

  expect_printed(scene_text, list)
}

test "with --fidget a waiting neighbor looks left and then right, and without it never"
    with scenarios {
  scene_text = next_door(
    ["take a bath at A for 9"],
    ["run the tap at B for 2 after \"take a bath\""],
    title: "The Bath",
    facing: (:south, :south),
  )

  script = """
    The Bath
    12 ticks unseen, with 0 close calls. They never meet.

    Cues
    Tick 10: Bert begins "run the tap", 1 tick after Ada finishes "take a bath".

    tick  Ada  facing  doing        Bert  facing  doing
    0     2,2  south   start        4,2   south   start
    1     2,2  south   take a bath  4,2   south   tie a shoelace
    2     2,2  south   take a bath  4,2   south   tie a shoelace
    3     2,2  south   take a bath  4,2   south   tie a shoelace
    4     2,2  south   take a bath  4,2   east    look left
    5     2,2  south   take a bath  4,2   south   tie a shoelace
    6     2,2  south   take a bath  4,2   south   tie a shoelace
    7     2,2  south   take a bath  4,2   south   tie a shoelace
    8     2,2  south   take a bath  4,2   west    look right
    9     2,2  south   take a bath  4,2   south   tie a shoelace
    10    2,2  south   all done     4,2   south   run the tap
    11    2,2  south   all done     4,2   south   run the tap

    """

  expect_printed(scene_text, script, "--script --fidget")

  plain_script = """
    The Bath
    12 ticks unseen, with 0 close calls. They never meet.

    Cues
    Tick 10: Bert begins "run the tap", 1 tick after Ada finishes "take a bath".

    tick  Ada  facing  doing        Bert  facing  doing
    0     2,2  south   start        4,2   south   start
    1     2,2  south   take a bath  4,2   south   tie a shoelace
    2     2,2  south   take a bath  4,2   south   tie a shoelace
    3     2,2  south   take a bath  4,2   south   tie a shoelace
    4     2,2  south   take a bath  4,2   south   tie a shoelace
    5     2,2  south   take a bath  4,2   south   tie a shoelace
    6     2,2  south   take a bath  4,2   south   tie a shoelace
    7     2,2  south   take a bath  4,2   south   tie a shoelace
    8     2,2  south   take a bath  4,2   south   tie a shoelace
    9     2,2  south   take a bath  4,2   south   tie a shoelace
    10    2,2  south   all done     4,2   south   run the tap
    11    2,2  south   all done     4,2   south   run the tap

    """

  expect_printed(scene_text, plain_script, "--script")
}

test "a wait of four ticks has no look, and one of five does" with scenarios {
  scene_text = next_door(
    ["sing at A for 4", "bow at A for 1 after \"applaud\""],
    ["applaud at B for 5 after \"sing\""],
    title: "Taking Turns",
    facing: (:north, :west),
  )

  script = """
    Taking Turns
    11 ticks unseen, with 0 close calls. They never meet.

    Cues
    Tick 5: Bert begins "applaud", 1 tick after Ada finishes "sing".
    Tick 10: Ada begins "bow", 1 tick after Bert finishes "applaud".

    tick  Ada  facing  doing           Bert  facing  doing
    0     2,2  north   start           4,2   west    start
    1     2,2  north   sing            4,2   west    tie a shoelace
    2     2,2  north   sing            4,2   west    tie a shoelace
    3     2,2  north   sing            4,2   west    tie a shoelace
    4     2,2  north   sing            4,2   west    tie a shoelace
    5     2,2  north   tie a shoelace  4,2   west    applaud
    6     2,2  north   tie a shoelace  4,2   west    applaud
    7     2,2  north   tie a shoelace  4,2   west    applaud
    8     2,2  west    look left       4,2   west    applaud
    9     2,2  north   tie a shoelace  4,2   west    applaud
    10    2,2  north   bow             4,2   west    all done

    """

  expect_printed(scene_text, script, "--script --fidget")
}

test "each wait starts afresh, with a look to the left" with scenarios {
  scene_text = next_door(
    ["play the tuba at A for 13", "play an encore at A for 8"],
    [
      "groan at B for 1 after \"play the tuba\" within 1",
      "go to bed at B for 1 after \"play an encore\"",
    ],
    title: "The Recital",
    facing: (:south, :northeast),
  )

  script = """
    The Recital
    23 ticks unseen, with 0 close calls. They never meet.

    Cues
    Tick 14: Bert begins "groan", 1 tick after Ada finishes "play the tuba".
    Tick 22: Bert begins "go to bed", 1 tick after Ada finishes "play an encore".

    tick  Ada  facing  doing           Bert  facing     doing
    0     2,2  south   start           4,2   northeast  start
    1     2,2  south   play the tuba   4,2   northeast  tie a shoelace
    2     2,2  south   play the tuba   4,2   northeast  tie a shoelace
    3     2,2  south   play the tuba   4,2   northeast  tie a shoelace
    4     2,2  south   play the tuba   4,2   northwest  look left
    5     2,2  south   play the tuba   4,2   northeast  tie a shoelace
    6     2,2  south   play the tuba   4,2   northeast  tie a shoelace
    7     2,2  south   play the tuba   4,2   northeast  tie a shoelace
    8     2,2  south   play the tuba   4,2   southeast  look right
    9     2,2  south   play the tuba   4,2   northeast  tie a shoelace
    10    2,2  south   play the tuba   4,2   northeast  tie a shoelace
    11    2,2  south   play the tuba   4,2   northeast  tie a shoelace
    12    2,2  south   play the tuba   4,2   northwest  look left
    13    2,2  south   play the tuba   4,2   northeast  tie a shoelace
    14    2,2  south   play an encore  4,2   northeast  groan
    15    2,2  south   play an encore  4,2   northeast  tie a shoelace
    16    2,2  south   play an encore  4,2   northeast  tie a shoelace
    17    2,2  south   play an encore  4,2   northeast  tie a shoelace
    18    2,2  south   play an encore  4,2   northwest  look left
    19    2,2  south   play an encore  4,2   northeast  tie a shoelace
    20    2,2  south   play an encore  4,2   northeast  tie a shoelace
    21    2,2  south   play an encore  4,2   northeast  tie a shoelace
    22    2,2  south   all done        4,2   northeast  go to bed

    """

  expect_printed(scene_text, script, "--script --fidget")
}

test "someone who's all done doesn't look about" with scenarios {
  scene_text = next_door(
    ["knit at A for 10"],
    ["yawn at B for 1"],
    title: "Early to Bed",
    facing: (:south, :south),
  )

  script = """
    Early to Bed
    11 ticks unseen, with 0 close calls. They never meet.

    tick  Ada  facing  doing  Bert  facing  doing
    0     2,2  south   start  4,2   south   start
    1     2,2  south   knit   4,2   south   yawn
    2     2,2  south   knit   4,2   south   all done
    3     2,2  south   knit   4,2   south   all done
    4     2,2  south   knit   4,2   south   all done
    5     2,2  south   knit   4,2   south   all done
    6     2,2  south   knit   4,2   south   all done
    7     2,2  south   knit   4,2   south   all done
    8     2,2  south   knit   4,2   south   all done
    9     2,2  south   knit   4,2   south   all done
    10    2,2  south   knit   4,2   south   all done

    """

  expect_printed(scene_text, script, "--script --fidget")
}

test "nobody looks about on the last tick before they turn" with scenarios {
  scene_text = next_door(
    ["take a bath at A for 9"],
    ["run the tap at B for 1 facing south after \"take a bath\""],
    title: "About Face",
    facing: (:south, :north),
  )

  script = """
    About Face
    11 ticks unseen, with 0 close calls. They never meet.

    Cues
    Tick 10: Bert begins "run the tap", 1 tick after Ada finishes "take a bath".

    tick  Ada  facing  doing        Bert  facing  doing
    0     2,2  south   start        4,2   north   start
    1     2,2  south   take a bath  4,2   north   tie a shoelace
    2     2,2  south   take a bath  4,2   north   tie a shoelace
    3     2,2  south   take a bath  4,2   north   tie a shoelace
    4     2,2  south   take a bath  4,2   west    look left
    5     2,2  south   take a bath  4,2   north   tie a shoelace
    6     2,2  south   take a bath  4,2   north   tie a shoelace
    7     2,2  south   take a bath  4,2   north   tie a shoelace
    8     2,2  south   take a bath  4,2   north   tie a shoelace
    9     2,2  south   take a bath  4,2   east    tie a shoelace
    10    2,2  south   all done     4,2   south   run the tap

    """

  expect_printed(scene_text, script, "--script --fidget")
}

test "--fidget goes with the other options, and the picture and the words have its looks"
    with scenarios {
  set_time_limit(120s)
  scene_text = visits
    .replace("at B for 2", "at B for 2 after \"nap\"")
    .replace("  post", "  nap at B for 20\n  post")
  options = "--cones --seed 3 --effort 2"
  with_tool(() => {
    plain = Printout.parse(run_command("- --script -o a.svg {options}", input: scene_text).stdout)
    words = watch(scene_text, "{options} --fidget")
    expect words.tracks[0].doings.has("look right")
    proofreader.expect_true_words(scene_text, words, without_looks: plain)
  })
}

test "a refusal reads the same with --fidget" with scenarios {
  hiding = next_door(["hide at A for 4 during \"search the flat\""], ["search the flat at B for 3"])
  with_tool(() => {
    expect run_command("- -o film.svg --script --fidget", input: "title Hide and Seek\n{hiding}")
      == failure(1, "the cue on line 7 can't be kept")
    for row in ["A#MB", "AM.B", "A+BM", "AQ#B"] {
      refusal = run_command("-", input: errand.replace("AM#B", row))
      expect refusal.exit_code != 0
      expect run_command("- --fidget", input: errand.replace("AM#B", row)) == refusal
    }
  })
}

test "--help mentions --fidget" with scenarios {
  with_tool(() => { expect run_command("--help").stdout.contains("--fidget") })
}

test "a label doesn't hide the neighbor who's just behind its owner in a close call"
    with scenarios {
  set_time_limit(120s)
  scene_text = """
    plan
      ###################
      #A..#....M....#..B#
      #...+..o...o..+...#
      #K..#.........#..P#
      ##+###+#####+###+##
      #.................#
      ###################
    neighbor Ada at A
      feed the parrot at A
      hunt for her glasses at P for 10
    neighbor Bert at B
      fetch the coal at B for 10 facing northeast
    """

  list = """
    Forever Just Missing Each Other
    41 ticks unseen, with 4 close calls. They never meet.

     1. Tick 28: Ada is looking the other way.
        Had Bert been 1 tick late, Ada would have seen Bert, 1 step away.

     2. Tick 15: Only a pillar stands between them.
        Had Ada been 1 tick late, Bert would have seen Ada, 4 steps away.

     3. Tick 21: One door closes just as another opens.
        Had Bert been 1 tick late, Bert would have seen Ada, 4 steps away.

     4. Tick 9: A corner hides Bert.
        Had Bert been 1 tick late, Ada would have seen Bert, 7 steps away.

    """

  expect_printed(scene_text, list)
  with_tool(() => { _ = watch(scene_text) })
}

test "a label doesn't hide the ghost on wash day" with scenarios {
  set_time_limit(120s)
  with_tool(() => {
    expect watch(rehearsal.wash_day, "--seed 26").calls.any(call => call.tick == 119)
  })
}

test "capitals fit the title, the errand list and a label" with scenarios {
  capitals = next_door(
    ["ПОКОРМИТЬ ШУМНУЮ МЫШЬ at A for 6"],
    ["MOW THE COMMON MEADOW at B", "WAVE AT THE MAN FROM THE WATER COMPANY at B"],
    title: "THE MAN WHO WOULD NOT SAY GOOD MORNING TO MRS. MUMM",
  )

  expect_printed(capitals, """
    THE MAN WHO WOULD NOT SAY GOOD MORNING TO MRS. MUMM
    7 ticks unseen, with 0 close calls. They never meet.

    """)

  with_tool(() => { _ = watch(capitals) })
}

fn both_on(line_number: Int, mark: Char) -> Text {
  "the cue on line {line_number} can't be kept, since both would have to stand on {mark}"
}

test "a during at the named errand's own place is refused, with its line" with scenarios {
  set_time_limit(120s)

  // Without its comment, its title and its blank lines, wash day has the parrot on line 25.
  lines = rehearsal.wash_day.lines()[2..].filter(line => not line.is_empty())
  watching = lines.join("\n")
    .replace("feed the parrot at P", "watch the kettle at K during \"put the kettle on\"")
  with_tool(() => {
    expect run_command("- -o film.svg", input: watching) == failure(1, both_on(25, 'K'))
  })
}

const housework = """
  plan
    #########
    #A.M+N.B#
    #########
  neighbor Ada at A

  """

test "of several cues that share a place, the scene's first is named" with scenarios {
  scene_text = housework + """
      dust at M for 6
      mop at N for 2 during "sweep"
    neighbor Bert at B
      polish at M for 2 during "dust"
      sweep at N for 6
    """

  with_tool(() => {
    expect run_command("- -o film.svg --effort 255", input: scene_text)
      == failure(1, both_on(7, 'N'))
  })
}

test "a clash is reported before a shared place" with scenarios {
  scene_text = housework + """
      dust at M for 2 during "polish"
      hide at A for 4 during "sweep"
    neighbor Bert at B
      polish at M for 6
      sweep at N for 3
    """

  with_tool(() => {
    expect run_command("- -o film.svg", input: scene_text)
      == failure(1, "the cue on line 7 can't be kept")
  })
}

test "a shared place is reported before one that can't be reached" with scenarios {
  scene_text =
    next_door(["dust at M for 6"], ["polish at M for 2 during \"dust\""]).replace("#A#", "#A.M#")
  with_tool(() => {
    expect run_command("- -o film.svg --fidget", input: scene_text) == failure(1, both_on(8, 'M'))
  })
}

test "a during on the very next square is played" with scenarios {
  scene_text = """
    title Back to Back
    plan
      ####
      #AB#
      ####
    neighbor Ada at A facing west
      dust at A for 4 facing west
    neighbor Bert at B facing east
      polish at B for 4 facing east during "dust"
    """

  expect_printed(scene_text, """
    Back to Back
    5 ticks unseen, with 0 close calls. They never meet.

    Cues
    Tick 1: Bert begins "polish", during Ada's "dust".

    """)
}

// The refusal for the first line of the text that has a `during` at the named errand's place.
fn first_shared_place(scene_text: Str) -> Text? {
  lines = scene_text.lines()
  for index, line in lines {
    (own, some(quoted)) = line.cut_text(" during \"") else continue
    place = (try own.cut_text(" at ").1)[0]
    if lines.any(other => other.starts_with("  {quoted.trim_suffix("\"")} at {Char(place)}")) {
      return both_on(index + 1, Char(place))
    }
  }

  none
}

test "any scene is refused for its first shared place, unless its cues clash" with scenarios {
  set_time_limit(120s)
  with_tool(() => {
    var refused = 0
    for seed in 0..4000 {
      written = Sketch.new(seed, 4, 3, max_errands: 4).with_cues(seed, chance: 0.4)
      var expected = first_shared_place(written.text) else continue
      refused += 1
      clash.refuse_any(written.scene) catch found {
        expected = "{name_cues(found.line_numbers)} can't be kept"
        refused -= 1
      }

      expect run_command("-", input: written.text) == failure(1, expected)
    }

    expect refused >= 25
  })
}
