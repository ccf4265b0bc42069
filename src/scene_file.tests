import ./sketch { Sketch }

const sample = """
  // A comment.
  title Wash Day

  plan
     ####
    A+.MB

  neighbor Mrs. Plum at A facing east
    look at the mail for Bert at M facing north for 2

    go home at A
  neighbor Bert at B
  meet at M
  """

test "reads every part of a scene" {
  scene = parse(each(sample, "\u{FEFF}" + sample.replace("\n", "\r\n")))
  (a, m, b) = (Square { x: 0, y: 1 }, Square { x: 3, y: 1 }, Square { x: 4, y: 1 })
  expect scene.title == "Wash Day"
  expect scene.plan == Plan.parse([" ####", "A+.MB"])
  errands: List<Errand> = [
    Errand { what: "look at the mail for Bert", square: m, ticks: 2, facing: :north },
    Errand { what: "go home", square: a, ticks: 3, facing: none },
  ]

  expect scene.first == Neighbor { name: "Mrs. Plum", start: a, facing: :east, errands }
  expect scene.second == Neighbor { name: "Bert", start: b, facing: none, errands: [] }
  expect scene.meeting == m
}

test "the title and the meeting are optional" {
  scene = parse("plan\n AB\nneighbor Ada at A\nneighbor Bert at B")
  expect scene.title == default_title and scene.meeting is none
}

test "any scene is read as it was meant" (seed: Int) {
  written = Sketch.new(seed, 6, 4, max_errands: 5)
  expect parse(written.text) == written.scene
}

// The error for the sample with one piece replaced.
fn error_with(piece: Str, replacement: Str) -> Text {
  _ = parse(sample.replace(piece, replacement)) catch e {
    return if e.line_number is some(number) { "{number}: {e.message}" } else { e.message }
  }

  "no error"
}

test "says what's wrong, and on which line" {
  expect error_with("A+.MB", "A+?MB").starts_with("6: '?' can't be in a plan")
  expect error_with("home at A", "home at Z") == "11: the plan has no place marked Z"
  expect error_with("home at A", "home").starts_with("11: expected a place at the end")
  expect error_with("go home", "") == "11: say what the errand is before 'at'"
  expect error_with("north", "up").starts_with("9: 'up' isn't a direction")
  expect error_with("for 2", "for {each("0", "-1", "two", "99999999999")}")
    .ends_with("isn't a number of ticks from 1 to 2,147,483,647")
  expect error_with("Bert at B", "at B").starts_with("12: expected 'neighbor NAME at PLACE'")
  expect error_with("Bert at B", "Mrs. Plum at B") == "12: the neighbors need different names"
  expect error_with("neighbor Bert at B", "") == "a scene needs two neighbors, not 1"
  expect error_with("meet at M", "meet at M for 2") == "13: expected 'meet at PLACE'"
  expect error_with("meet at M", "meet at M\nmeet at A") == "14: a scene has only one 'meet'"
  expect error_with("meet at M", "meet at M\n  kiss at M").starts_with("14: an indented line")
  expect error_with("  go home", "go home").starts_with("11: expected 'title', 'plan'")
  expect error_with("Wash", "\u{1B}Wash") == "2: this line has a control character"
}

test "rows that only line up at some width of tab are refused" {
  text = "plan\n\t#####\n    A.#.B\n\t#####\nneighbor Ada at A\nneighbor Bert at B"
  expect parse(text) fails SceneError { line_number: 3, .. }
}

// The column in which an editor shows whatever follows `indent`.
fn column_after(indent: Str, tab_width: Int) -> Int {
  var column = 0
  for blank in indent.bytes {
    column += if blank == '\t' { tab_width - column % tab_width } else { 1 }
  }

  column
}

fn any_indent() -> Text { each(" ", "\t") + each("", " ", "\t") + each("", " ", "\t") }

test "a plan is read as every editor shows it, or else refused" {
  (upper, lower) = (any_indent(), any_indent())
  scene = parse("plan\n{upper}A\n{lower}B\nneighbor Ada at A\nneighbor Bert at B") catch _ {
    expect upper != lower and (upper + lower).has('\t')
    return
  }

  for tab_width in [2, 4, 8] {
    expect scene.second.start.x - scene.first.start.x
      == column_after(lower, tab_width) - column_after(upper, tab_width)
  }
}

expect parse("") fails SceneError { message: "the scene has no plan", .. }
expect parse("plan\n\n") fails SceneError { line_number: 1, .. }

test "a damaged scene is read or refused, without a panic" (position: u16, replacement: Text) {
  at = Int(position) % sample.size
  _ = parse("{sample[..at]}{replacement}{sample[at + 1..]}") catch _ { return }
  _ = parse(sample[..at]) catch _ { return }
}
