// Reads a scene from the text that README.md describes.
import ./plan { Plan, Square }
import ./pose { Facing }
import ./scene { Cue, Errand, Neighbor, Scene, Ticks, Timing }

const default_title = "Forever Just Missing Each Other"
const default_errand_ticks: Ticks = 3

pub data SceneError { line_number: Int?, message: Text }

data Line { number: Int, text: Str }

fn Line.error(self, message: Str) -> SceneError { SceneError { line_number: @number, message } }

fn Line.indent(self) -> Size { @text.size - @text.trim_start().size }

// A line that isn't indented, with the indented and blank lines below it.
data Section { keyword: Str, heading: Line, body: List<Line> }

fn split_sections(text: Str) -> List<Section> {
  var sections = List<Section>()
  for index, raw in text.trim_prefix("\u{FEFF}").lines() {
    line = Line { number: index + 1, text: raw.trim_end() }
    if line.text.trim_start().starts_with("//") { continue }
    if line.text.char_list().any(c => c != '\t' and c.is_unsafe_to_print()) {
      fail line.error("this line has a control character")
    }

    if line.indent() == 0 and not line.text.is_empty() {
      keyword = line.text.words().first() else panic("a line that isn't blank has a word")
      heading = Line { ..line, text: line.text[keyword.size..].trim() }
      sections.push(Section { keyword, heading, body: [] })
    } else if sections.size > 0 {
      sections[sections.size - 1].body.push(line)
    } else if not line.text.is_empty() {
      fail line.error("an indented line belongs under 'plan' or 'neighbor'")
    }
  }

  sections
}

fn Section.filled_lines(self) -> List<Line> { @body.filter(line => not line.text.is_empty()) }

fn Section.refuse_body(self) {
  if @filled_lines().first() is some(line) {
    fail line.error("an indented line belongs under 'plan' or 'neighbor'")
  }
}

fn read_plan(section: Section) -> Plan {
  if not section.heading.text.is_empty() {
    fail section.heading.error("the plan begins on the line after 'plan'")
  }

  filled = section.filled_lines()
  margin = filled.map(line => line.indent()).min()
    else fail section.heading.error("the plan is empty. Indent its rows")

  // How wide a tab looks is up to the editor, so rows only line up if their margins are the same.
  if filled.first_where(line => line.text[..margin] != filled[0].text[..margin]) is some(line) {
    fail line.error("indent each row of the plan with the same tabs or spaces as its first")
  }

  lines = section.body.filter(line => {
    filled[0].number <= line.number <= filled[filled.size - 1].number
  })

  rows = lines.map(line => if line.text.is_empty() { line.text } else { line.text[margin..] })
  Plan.parse(rows) catch e { fail lines[e.row].error(e.message) }
}

// A line that ends with a cue. `rest` is the line without it, and `quoted` is the errand it names.
data CuedLine { rest: Line, timing: Timing, quoted: Text }

// Reads from the end, so that the errand's own words can have quotes, "after" and "during".
fn split_cue(line: Line) -> CuedLine? {
  (unclosed, some(ending)) = line.text.cut_last('"') else return none
  (opening, some(quoted)) = unclosed.cut_last('"') else return none
  keyword = try opening.words().last()
  timing: Timing = match (keyword, ending.words().list()) {
    ("after", []) => :after(none)
    ("after", ["within", number]) => :after(read_ticks(line, number))
    ("during", []) => :during
    ("during", ["within", _]) =>
      fail line.error("'within' goes with 'after', and not with 'during'")
    else => return none
  }

  rest = Line { ..line, text: opening.trim_end().trim_suffix(keyword) }
  CuedLine { rest, timing, quoted: quoted.words().list().join(" ") }
}

// The cue on an errand's line, which has to name just one of the other neighbor's errands.
fn read_cue(line: Line, other: Neighbor) -> Cue? {
  CuedLine { timing, quoted, .. } = try split_cue(line)
  named = other.errands.find_where(errand => errand.what == quoted)
    else fail line.error("{other.name} has no errand \"{quoted}\"")

  if other.errands.count(errand => errand.what == quoted) > 1 {
    fail line.error("{other.name} has more than one errand \"{quoted}\"")
  }

  Cue { timing, named, line_number: line.number }
}

// What a line such as "water the fern at F for 4 facing west" says.
data Phrase { subject: Text, square: Square, ticks: Ticks?, facing: Facing? }

// Reads from the end, so that the subject can itself have the words "at", "for" and "facing".
fn read_phrase(line: Line, plan: Plan) -> Phrase {
  var words = line.text.words().list()
  var ticks: Ticks? = none
  var facing: Facing? = none
  while words.pop() is some(value) and words.pop() is some(keyword) {
    match keyword {
      "facing" if facing is none => facing = read_facing(line, value)
      "for" if ticks is none => ticks = read_ticks(line, value)
      "at" => {
        return Phrase {
          subject: words.join(" "),
          square: read_place(line, value, plan),
          ticks,
          facing,
        }
      }
      else => break
    }
  }

  if split_cue(line) is not none {
    fail line.error("only an errand can have a cue, and only one")
  }

  fail line.error("expected a place at the end, as in 'at M' or 'at M for 3 facing north'")
}

fn read_facing(line: Line, word: Str) -> Facing {
  Facing.from_name(word)
    else fail line.error("'{word}' isn't a direction such as north or southeast")
}

fn read_ticks(line: Line, word: Str) -> Ticks {
  if word.to_int() is some(number) and Ticks.of(number) is some(ticks) { return ticks }
  fail line.error("'{word}' isn't a number of ticks from 1 to {Int(i32.max_value()).with_commas()}")
}

fn read_place(line: Line, word: Str, plan: Plan) -> Square {
  if word.char_list() is [mark] and plan.marks.get(mark) is some(square) { return square }
  fail line.error("the plan has no place marked {word}")
}

// It leaves out the cues, which need the other neighbor's errands.
fn read_neighbor(section: Section, plan: Plan) -> Neighbor {
  start = read_phrase(section.heading, plan)
  if start.subject.is_empty() or start.ticks is not none {
    fail section.heading.error("expected 'neighbor NAME at PLACE', and perhaps 'facing DIRECTION'")
  }

  errands = section.filled_lines().map(line => {
    phrase = read_phrase(split_cue(line)?.rest else line, plan)
    if phrase.subject.is_empty() { fail line.error("say what the errand is before 'at'") }
    ticks = phrase.ticks else default_errand_ticks
    Errand { what: phrase.subject, square: phrase.square, ticks, facing: phrase.facing }
  })

  Neighbor { name: start.subject, start: start.square, facing: start.facing, errands }
}

fn read_meeting(section: Section, plan: Plan) -> Square {
  section.refuse_body()
  phrase = read_phrase(section.heading, plan)
  if not phrase.subject.is_empty() or phrase.ticks is not none or phrase.facing is not none {
    fail section.heading.error("expected 'meet at PLACE'")
  }

  phrase.square
}

fn read_title(section: Section) -> Text {
  section.refuse_body()
  if section.heading.text.is_empty() { fail section.heading.error("the title is empty") }
  section.heading.text
}

fn find_single(sections: [Section], keyword: Str) -> Section? {
  found = sections.filter(section => section.keyword == keyword)
  if found.get(1) is some(extra) { fail extra.heading.error("a scene has only one '{keyword}'") }
  found.first()
}

pub fn parse(text: Str) -> Scene {
  sections = split_sections(text)
  for section in sections {
    if section.keyword is not "title" | "plan" | "neighbor" | "meet" {
      fail section.heading.error("expected 'title', 'plan', 'neighbor', 'meet' or an indented line")
    }
  }

  plan = read_plan(find_single(sections, "plan")
    else fail SceneError { line_number: none, message: "the scene has no plan" })

  cast = sections.filter(section => section.keyword == "neighbor")
  if cast.size != 2 {
    fail SceneError { line_number: none, message: "a scene needs two neighbors, not {cast.size}" }
  }

  var first = read_neighbor(cast[0], plan), second = read_neighbor(cast[1], plan)
  if first.name == second.name {
    fail cast[1].heading.error("the neighbors need different names")
  }

  for i, line in cast[0].filled_lines() { first.errands[i].cue = read_cue(line, second) }
  for i, line in cast[1].filled_lines() { second.errands[i].cue = read_cue(line, first) }

  title = find_single(sections, "title").map(section => read_title(section)) else default_title
  meeting = find_single(sections, "meet").map(section => read_meeting(section, plan))
  Scene { title, plan, first, second, meeting }
}
