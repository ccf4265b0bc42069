// Checks the words around the stage: the card, the list of calls and the errand lists.
import /src/printout { Call, CueLine, Printout }
import /src/scene { Role, Scene }
import ../ink
import ../viewer { Shape }
import ./screen { Screen, only, rounding }

fn expect_between(screen: Screen, text: Shape, left: F64, right: F64) {
  (start, end) = screen.film.ends_of(text)
  expect left - rounding < start and end < right + rounding
}

pub fn expect_inside(screen: Screen, text: Shape, box: Shape) {
  start = box.placement.moved(screen.film.number(box, "x"), 0.0)
  expect_between(screen, text, start.x, start.moved(screen.film.number(box, "width"), 0.0).x)
}

// No words around the stage reach past the card's sides, or a call's into the other column. The
// black ones are on the stage or on a badge.
pub fn expect_lettering_in_its_columns(screen: Screen) {
  card = screen.card_frame()
  texts = screen.shapes.filter(shape => shape.name == "text" and shape.fill != ink.black)
  for text in texts { expect_inside(screen, text, card) }

  (middle, foot) = (screen.middle_of(card).x, screen.box_of(card).bottom)
  for text in texts.filter(shape => shape.placement.y > foot) {
    (start, end) = screen.film.ends_of(text)
    expect (start < middle) == (end < middle)
  }
}

pub fn expect_card(screen: Screen, scene: Scene, during: Call?, on_cue: CueLine?, is_over: Bool) {
  card = screen.top_card()
  for line in card.lines { expect_inside(screen, line, card.backing) }

  lines = card.lines.map(shape => shape.text)
  expect lines.size == 2 and lines.has("The End") == is_over
  expect screen.texts().has("Right on cue.") == (on_cue is not none)
  if is_over {
    expect lines.has("And they never knew.") == (scene.meeting is none)
  } else if on_cue is some(cue) {
    expect lines == ["Right on cue.", cue.sentence[..]]
  } else if during is some(call) {
    expect lines == [call.headline[..], call.what_if[..]]
  }
}

pub fn expect_call_list(screen: Screen, words: Printout) {
  texts = screen.texts()
  expect texts.count(text => text.starts_with("Tick ")) == min(words.calls.size, 6)
  for rank, call in words.calls.first_items(6) {
    at = texts.find_where(text => text == "Tick {call.tick}. {call.headline}")
      else panic("the call is listed")
    expect texts[at - 1] == "{rank + 1}" and texts[at + 1] == call.what_if
  }
}

pub fn expect_errand_list(screen: Screen, scene_text: Str, scene: Scene, rows: [Text], role: Role) {
  neighbor = scene.neighbor(role)
  var expected: List<Text> = [neighbor.name]
  for errand in neighbor.errands {
    expected.append([errand.what, "{Char(rows[errand.square.y][errand.square.x])}"])
    if errand.cue is some(cue) {
      line = scene_text.lines()[cue.line_number - 1]
      keyword = if cue.timing == :during { "during" } else { "after" }
      expected.push("{keyword} {line.cut_text(" {keyword} ").1 else panic("the line has a cue")}")
    }
  }

  corner = only(screen.filled("text", ink.tint(role))).placement
  lines = screen.shapes.filter(shape => shape.name == "text" and shape.placement == corner)
  expect lines.map(line => "{line.text}") == expected

  // An errand ends before its place's letter begins.
  for i in 1..lines.size {
    if lines[i].fill == ink.faded {
      expect_between(screen, lines[i - 1], corner.x, screen.film.ends_of(lines[i]).0)
    }
  }

  // Each errand and each cue has a row to itself, and the first list ends above the second.
  row_texts = lines.filter(line => line.fill != ink.faded)
  for i in 1..row_texts.size {
    (above, below) = (row_texts[i - 1], row_texts[i])
    expect screen.film.number(below, "y") - screen.film.number(above, "y")
      >= screen.film.number(below, "font-size")
  }

  if role == :first {
    expect screen.middle_of(row_texts[row_texts.size - 1]).y
      < only(screen.filled("text", ink.tint(:second))).placement.y
  }
}

// An errand is checked off from its last tick on. A neighbor's errands need different names.
pub fn expect_checks(screen: Screen, scene: Scene, words: Printout, role: Role, tick: Int) {
  to_come = words.tracks[Int(role)].doings[tick + 1..]
  expect screen.filled("path", "none").count(shape => shape.stroke == ink.tint(role))
    == scene.neighbor(role).errands.count(errand => not to_come.has(errand.what))
}
