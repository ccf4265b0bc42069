// These tests run the real main on a simulated machine. This file has the options, the files and
// the streams, and the helpers for the tests in command/, which has a file for each other subject.
import server/scenarios { CommandResult, read_file, run_command, start_command }
import ./pose { Facing }

pub const errand = """
  plan
    AM#B
  neighbor Ada at A facing east
    post at M for 1 facing east
  neighbor Bert at B facing east
  """

pub const visits = """
  plan
    A+..o.
    ##...#
    M..#+B
  neighbor Tom & <Co> at A
    borrow Bert's "sugar" at B for 2
  neighbor Bert at B
    post at M for 1 facing west
  meet at M
  """

pub fn with_tool(commands: fn()) {
  scenarios.run(main, autostart: false, files: [("errand", errand)], commands)
}

pub fn failure(exit_code: u8, message: Str) -> CommandResult {
  CommandResult { exit_code, stderr: "farce: {message}\n" }
}

pub fn clash_on(line_numbers: [Int]) -> Text { "{name_cues(line_numbers)} can't be kept" }

// The scene plays with these options, and this is all that's printed.
pub fn expect_printed(scene_text: Str, words: Str, options: Str = "") {
  with_tool(() => {
    expect run_command("- -o film.svg {options}".trim(), input: scene_text)
      == CommandResult { stdout: words }
  })
}

// Ada is on A and Bert on B, with a wall between them. With no title, her first errand is on
// line 6.
pub fn next_door(
  ada: [Str],
  bert: [Str],
  title: Str? = none,
  facing: (Facing, Facing)? = none,
) -> Text {
  heading: Text = if title is some(words) { "title {words}\n" } else { "" }
  (hers, his): (Text, Text) = if facing is some((one, other)) {
    (" facing {one.name}", " facing {other.name}")
  } else {
    ("", "")
  }

  """
    {heading}plan
      #####
      #A#B#
      #####
    neighbor Ada at A{hers}
      {ada.join("\n  ")}
    neighbor Bert at B{his}
      {bert.join("\n  ")}
    """
}

test "prints the script" with scenarios {
  script = """
    Forever Just Missing Each Other
    3 ticks unseen, with 0 close calls. They never meet.

    tick  Ada  facing  doing  Bert  facing  doing
    0     1,1  east    start  4,1   east    start
    1     2,1  east    walk   4,1   east    all done
    2     2,1  east    post   4,1   east    all done

    """

  with_tool(() => {
    expect run_command("errand --script -o a.svg") == CommandResult { stdout: script }
    expect run_command("- --script -o a.svg", input: errand) == CommandResult { stdout: script }
  })
}

test "without --out, the picture is printed and the list goes to standard error" with scenarios {
  arguments = each("errand", "errand --script")
  with_tool(() => {
    list = run_command("{arguments} -o a.svg").stdout
    picture = read_file("a.svg") else panic("the picture was saved")
    expect picture.starts_with("<svg ") and picture.ends_with("</svg>\n")
    expect run_command(arguments) == CommandResult { stdout: picture, stderr: list }
  })
}

test "--seed and --effort reach the search" with scenarios {
  set_time_limit(120s)

  // With this seed, leaving out either option gives another show.
  show = director.direct(scene_file.parse(visits), 3, Budget.for_effort(2))
  with_tool(() => {
    expect run_command("- --script --seed 3 --effort 2 -o a.svg", input: visits).stdout
      .ends_with(report.script(show))
  })
}

test "an --effort that's out of range is told the real range" with scenarios {
  effort = each(-1, 0, 256)
  with_tool(() => {
    expect run_command("errand --effort={effort}")
      == failure(2, "--effort must be 1 to 255 (see --help)")
  })
}

test "the picture never replaces the scene" with scenarios {
  with_tool(() => {
    expect run_command("errand -o ./errand") == failure(2, "--out would overwrite the scene")
    expect read_file("errand") == errand
  })
}

test "a picture that can't be saved exits with 3" with scenarios {
  with_tool(() => { expect run_command("errand -o nowhere/a.svg").exit_code == 3 })
}

test "a reader that goes away ends the tool with 141" with scenarios {
  with_tool(() => {
    process = start_command("errand")
    process.close_output()
    expect process.wait_for_exit(1m) == 141
  })
}
