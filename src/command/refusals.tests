// The scenes that the command refuses, what it says of each, and which reason comes first.
import server/scenarios { run_command }
import /src/clash
import /src/main { clash_on, errand, failure, next_door, with_tool }
import /src/rehearsal
import /src/sketch { Sketch }

test "a scene that can't be read exits with 2" with scenarios {
  with_tool(() => {
    expect run_command("x") == failure(2, "\"x\": no such file or folder")
    expect run_command("-", input: errand.replace("at M", "at Q"))
      == failure(2, "line 4: the plan has no place marked Q")
    expect run_command("-", input: "") == failure(2, "the scene has no plan")
  })
}

test "a cue has to name just one of the other neighbor's errands" with scenarios {
  own = next_door(["knock at A"], ["wake up at B", "knock back at B after \"wake up\""])
  twice = next_door(["knock at A", "knock at A for 5"], ["knock back at B after \"knock\""])
  with_tool(() => {
    expect run_command("- -o film.svg", input: own)
      == failure(2, "line 9: Ada has no errand \"wake up\"")
    expect run_command("- -o film.svg", input: twice)
      == failure(2, "line 9: Ada has more than one errand \"knock\"")
  })
}

test "a scene that can't be played exits with 1" with scenarios {
  with_tool(() => {
    expect run_command("-", input: errand.replace("AM#B", "A#MB"))
      == failure(1, "Ada has no way to get to 'post'")
    expect run_command("-", input: errand.replace("AM#B", "AM.B"))
      == failure(1, "one neighbor can see the other from the start")
    expect run_command("-", input: errand.replace("for 1", "for 2000000000")).stderr
      .starts_with("farce: the search gave up, though there may be a way.")
    expect run_command("-", input: errand.replace("AM#B", "A+BM")) == failure(
      1,
      "there's no way to play this scene unseen. Try another door, a pillar or an alcove. "
        + "At best, Ada finished 0 of 1 errand and Bert finished 0 of 0 errands",
    )
  })
}

test "an impossible scene says how far each neighbor got" with scenarios {
  blocked = errand.replace("AM#B", "A+BM").replace("  post", "  rest at A\n  post")
  with_tool(() => {
    expect run_command("-", input: blocked).stderr
      .ends_with("At best, Ada finished 1 of 2 errands and Bert finished 0 of 0 errands\n")
  })
}

test "a scene with cues that can't be played unseen suggests loosening one" with scenarios {
  note = """
    plan
      #######
      #A.M.B#
      #.....#
      #######
    neighbor Ada at A facing north
      leave a note at M for 1
    neighbor Bert at B facing north
      read the note at M for 1 after "leave a note" within 1
    """

  // To be in time, Bert would have to be on Ada's square while she writes. So she never begins.
  with_tool(() => {
    expect run_command("- -o film.svg", input: note) == failure(
      1,
      "there's no way to play this scene unseen. Try loosening a cue, or another door, a pillar or an alcove. "
        + "At best, Ada finished 0 of 1 errand and Bert finished 0 of 1 errand",
    )

    expect run_command("-", input: note.replace("A facing north", "A facing east"))
      == failure(1, "one neighbor can see the other from the start")
    expect run_command("-", input: note.replace("#.....#", "#######").replace("A.M", "A#M"))
      == failure(1, "Ada has no way to get to 'leave a note'")
  })
}

test "cues that clash are listed, without those that have no part in it" with scenarios {
  letters = next_door(
    ["read his letter at A for 3 after \"write to her\"", "write to him at A for 3"],
    [
      "read her letter at B for 3 after \"write to him\"",
      "write to her at B for 3",
      "sigh at B for 3 after \"read his letter\"",
    ],
  )

  hiding = next_door(["hide at A for 4 during \"search the flat\""], ["search the flat at B for 3"])
  rally = next_door(
    ["serve at A", "volley at A after \"return\"", "smash at A"],
    [
      "return at B after \"serve\"",
      "duck at B after \"smash\"",
      "sulk at B after \"serve\" within 12",
    ],
  )

  with_tool(() => {
    expect run_command("- -o film.svg", input: letters)
      == failure(1, "the cues on lines 6 and 9 can't be kept")
    expect run_command("- -o film.svg", input: hiding)
      == failure(1, "the cue on line 6 can't be kept")
    expect run_command("-", input: rally)
      == failure(1, "the cues on lines 7, 10, 11 and 12 can't be kept")
  })
}

test "a clash is reported before any other reason" with scenarios {
  // Ada can't get to her errand, or else she can see Bert from the start.
  (row, place) = each(("#A#B#", "B"), ("#A.B#", "A"))
  text = next_door(["hide at {place} for 4 during \"seek\""], ["seek at B"])
    .replace("#A#B#", row)
    .replace("Ada at A", "Ada at A facing east")
  with_tool(() => {
    expect run_command("-", input: text) == failure(1, "the cue on line 6 can't be kept")
  })
}

fn both_on(line_number: Int, mark: Char) -> Text {
  "the cue on line {line_number} can't be kept, since both would have to stand on {mark}"
}

test "a during at the named errand's own place is refused, with its line" with scenarios {
  set_time_limit(120s)

  // Without its comment, its title and its blank lines, wash day has the parrot on line 25.
  lines = rehearsal.wash_day.lines()[2..].filter(line => not line.is_empty())
  watching = lines.join("\n")
    .replace("feed the parrot at P", "watch the kettle at K during \"put the kettle on\"")
  with_tool(() => {
    expect run_command("- -o film.svg", input: watching) == failure(1, both_on(25, 'K'))
  })
}

const housework = """
  plan
    #########
    #A.M+N.B#
    #########
  neighbor Ada at A

  """

test "of several cues that share a place, the scene's first is named" with scenarios {
  scene_text = housework + """
      dust at M for 6
      mop at N for 2 during "sweep"
    neighbor Bert at B
      polish at M for 2 during "dust"
      sweep at N for 6
    """

  with_tool(() => {
    expect run_command("- -o film.svg --effort 255", input: scene_text)
      == failure(1, both_on(7, 'N'))
  })
}

test "a clash is reported before a shared place" with scenarios {
  scene_text = housework + """
      dust at M for 2 during "polish"
      hide at A for 4 during "sweep"
    neighbor Bert at B
      polish at M for 6
      sweep at N for 3
    """

  with_tool(() => {
    expect run_command("- -o film.svg", input: scene_text)
      == failure(1, "the cue on line 7 can't be kept")
  })
}

test "a shared place is reported before one that can't be reached" with scenarios {
  scene_text =
    next_door(["dust at M for 6"], ["polish at M for 2 during \"dust\""]).replace("#A#", "#A.M#")
  with_tool(() => {
    expect run_command("- -o film.svg --fidget", input: scene_text) == failure(1, both_on(8, 'M'))
  })
}

// The refusal for the first line of the text that has a `during` at the named errand's place.
fn first_shared_place(scene_text: Str) -> Text? {
  lines = scene_text.lines()
  for index, line in lines {
    (own, some(quoted)) = line.cut_text(" during \"") else continue
    place = (try own.cut_text(" at ").1)[0]
    if lines.any(other => other.starts_with("  {quoted.trim_suffix("\"")} at {Char(place)}")) {
      return both_on(index + 1, Char(place))
    }
  }

  none
}

test "any scene is refused for its first shared place, unless its cues clash" with scenarios {
  set_time_limit(120s)
  with_tool(() => {
    var refused = 0
    for seed in 0..4000 {
      written = Sketch.new(seed, 4, 3, max_errands: 4).with_cues(seed, chance: 0.4)
      var expected = first_shared_place(written.text) else continue
      refused += 1
      clash.refuse_any(written.scene) catch found {
        expected = clash_on(found.line_numbers)
        refused -= 1
      }

      expect run_command("-", input: written.text) == failure(1, expected)
    }

    expect refused >= 25
  })
}

test "a refusal reads the same with --fidget" with scenarios {
  hiding = next_door(["hide at A for 4 during \"search the flat\""], ["search the flat at B for 3"])
  with_tool(() => {
    expect run_command("- -o film.svg --script --fidget", input: "title Hide and Seek\n{hiding}")
      == failure(1, "the cue on line 7 can't be kept")
    for row in ["A#MB", "AM.B", "A+BM", "AQ#B"] {
      refusal = run_command("-", input: errand.replace("AM#B", row))
      expect refusal.exit_code != 0
      expect run_command("- --fidget", input: errand.replace("AM#B", row)) == refusal
    }
  })
}
