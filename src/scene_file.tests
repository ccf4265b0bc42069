import ./sketch { Sketch }

const sample = """
  // A comment.
  title Wash Day

  plan
     ####
    A+.MB

  neighbor Mrs. Plum at A facing east
    look at the mail for Bert at M facing north for 2

    go home at A
  neighbor Bert at B
  meet at M
  """

test "reads every part of a scene" {
  scene = parse(each(sample, "\u{FEFF}" + sample.replace("\n", "\r\n")))
  (a, m, b) = (Square { x: 0, y: 1 }, Square { x: 3, y: 1 }, Square { x: 4, y: 1 })
  expect scene.title == "Wash Day"
  expect scene.plan == Plan.parse([" ####", "A+.MB"])
  errands: List<Errand> = [
    Errand { what: "look at the mail for Bert", square: m, ticks: 2, facing: :north },
    Errand { what: "go home", square: a, ticks: 3, facing: none },
  ]

  expect scene.first == Neighbor { name: "Mrs. Plum", start: a, facing: :east, errands }
  expect scene.second == Neighbor { name: "Bert", start: b, facing: none, errands: [] }
  expect scene.meeting == m
}

test "the title and the meeting are optional" {
  scene = parse("plan\n AB\nneighbor Ada at A\nneighbor Bert at B")
  expect scene.title == default_title and scene.meeting is none
}

test "any scene is read as it was meant" (seed: Int) {
  written = Sketch.new(seed, 6, 4, max_errands: 5)
  expect parse(written.text) == written.scene
}

test "any scene with cues is read as it was meant" (seed: Int) {
  written = Sketch.new(seed, 6, 4, max_errands: 5).with_cues(seed, chance: 0.5)
  expect parse(written.text) == written.scene
}

// The error for a scene with one piece replaced.
fn error_with(piece: Str, replacement: Str, scene_text: Str = sample) -> Text {
  _ = parse(scene_text.replace(piece, replacement)) catch e {
    return if e.line_number is some(number) { "{number}: {e.message}" } else { e.message }
  }

  "no error"
}

test "says what's wrong, and on which line" {
  expect error_with("A+.MB", "A+?MB").starts_with("6: '?' can't be in a plan")
  expect error_with("home at A", "home at Z") == "11: the plan has no place marked Z"
  expect error_with("home at A", "home").starts_with("11: expected a place at the end")
  expect error_with("go home", "") == "11: say what the errand is before 'at'"
  expect error_with("north", "up").starts_with("9: 'up' isn't a direction")
  expect error_with("for 2", "for {each("0", "-1", "two", "99999999999")}")
    .ends_with("isn't a number of ticks from 1 to 2,147,483,647")
  expect error_with("Bert at B", "at B").starts_with("12: expected 'neighbor NAME at PLACE'")
  expect error_with("Bert at B", "Mrs. Plum at B") == "12: the neighbors need different names"
  expect error_with("neighbor Bert at B", "") == "a scene needs two neighbors, not 1"
  expect error_with("meet at M", "meet at M for 2") == "13: expected 'meet at PLACE'"
  expect error_with("meet at M", "meet at M\nmeet at A") == "14: a scene has only one 'meet'"
  expect error_with("meet at M", "meet at M\n  kiss at M").starts_with("14: an indented line")
  expect error_with("  go home", "go home").starts_with("11: expected 'title', 'plan'")
  expect error_with("Wash", "\u{1B}Wash") == "2: this line has a control character"
}

const plot = """
  title The Morning after "hum"
  plan
    A.M.B
  neighbor Ada at A
    leave a note at M
    look after "Tiddles" at A
    hum at A
    hum at A
    peek at M for 1 facing east during "read the note"
  neighbor Bert at B
    read the note at M for 2 after "leave a note" within 4
  meet at M
  """

test "reads cues both ways, and takes no other quotes for one" {
  scene = parse(plot)
  expect scene.title == "The Morning after \"hum\""
  expect scene.first.errands[1].what == "look after \"Tiddles\""
  expect scene.first.errands.count(errand => errand.cue is not none) == 1
  expect scene.first.errands[4] == Errand {
    what: "peek",
    square: Square { x: 2, y: 0 },
    ticks: 1,
    facing: :east,
    cue: Cue { timing: :during, named: 0, line_number: 9 },
  }

  expect scene.second.errands[0].cue == Cue { timing: :after(4), named: 0, line_number: 11 }
  expect parse(plot.replace(" within 4", "")).second.errands[0].cue?.timing == :after(none)
}

test "extra spaces in a cue don't matter" {
  expect parse(
    plot.replace("after \"leave a note\" within", " after  \" leave \t a  note \"  within ")
  ) == parse(plot)
}

test "an errand with a cue may have quotes of its own" {
  errand = parse(plot.replace("peek", "cut 6\" after \"lunch\"")).first.errands[4]
  expect errand.what == "cut 6\" after \"lunch\"" and errand.cue?.timing == :during
}

test "says what's wrong with a cue, and on which line" {
  for words in ["Leave a note", "leave a", "", "read the note"] {
    expect error_with("\"leave a note\"", "\"{words}\"", plot)
      == "11: Ada has no errand \"{words}\""
  }

  expect error_with("\"leave a note\"", "\"hum\"", plot)
    == "11: Ada has more than one errand \"hum\""
  expect error_with("after \"leave", "during \"leave", plot)
    == "11: 'within' goes with 'after', and not with 'during'"
  for number in ["0", "-1", "four", "2147483648"] {
    expect error_with("within 4", "within {number}", plot)
      == "11: '{number}' isn't a number of ticks from 1 to 2,147,483,647"
  }

  expect error_with("within 4", "within 2147483647", plot) == "no error"
  for (number, line) in [(10, "Bert at B"), (11, "within 4"), (12, "meet at M")] {
    expect error_with(line, "{line} after \"leave a note\"", plot)
      == "{number}: only an errand can have a cue, and only one"
  }

  for cue in [
    "\"look after \"Tiddles\"\"",
    "leave a note",
    "\"leave a note",
    "\"leave a note\" for 2",
  ] {
    expect error_with("\"leave a note\" within 4", cue, plot).starts_with("11: expected a place")
  }
}

test "a damaged cue is read or refused, without a panic" (position: u16, replacement: Text) {
  at = Int(position) % plot.size
  _ = parse("{plot[..at]}{replacement}{plot[at + 1..]}") catch _ { return }
}

test "rows that only line up at some width of tab are refused" {
  text = "plan\n\t#####\n    A.#.B\n\t#####\nneighbor Ada at A\nneighbor Bert at B"
  expect parse(text) fails SceneError { line_number: 3, .. }
}

// The column in which an editor shows whatever follows `indent`.
fn column_after(indent: Str, tab_width: Int) -> Int {
  var column = 0
  for blank in indent.bytes {
    column += if blank == '\t' { tab_width - column % tab_width } else { 1 }
  }

  column
}

fn any_indent() -> Text { each(" ", "\t") + each("", " ", "\t") + each("", " ", "\t") }

test "a plan is read as every editor shows it, or else refused" {
  (upper, lower) = (any_indent(), any_indent())
  scene = parse("plan\n{upper}A\n{lower}B\nneighbor Ada at A\nneighbor Bert at B") catch _ {
    expect upper != lower and (upper + lower).has('\t')
    return
  }

  for tab_width in [2, 4, 8] {
    expect scene.second.start.x - scene.first.start.x
      == column_after(lower, tab_width) - column_after(upper, tab_width)
  }
}

expect parse("") fails SceneError { message: "the scene has no plan", .. }
expect parse("plan\n\n") fails SceneError { line_number: 1, .. }

test "a damaged scene is read or refused, without a panic" (position: u16, replacement: Text) {
  at = Int(position) % sample.size
  _ = parse("{sample[..at]}{replacement}{sample[at + 1..]}") catch _ { return }
  _ = parse(sample[..at]) catch _ { return }
}
