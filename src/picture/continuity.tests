// Watches a whole SVG, and compares it with the printed script and list, tick by tick. It knows
// things by their shapes and colors, and tells the time by the marker on the timeline.
import /src/plan { Square }
import /src/pose { Facing, Pose }
import /src/printout { Call, CueLine, Printout }
import /src/proofreader
import /src/scene { Role, Scene }
import /src/scene_file
import /src/sight_model
import ./continuity/geometry { Line, Point, Rectangle, rounded }
import ./continuity/screen { Screen, bricks, only, point_of, rounding, side, squares_with }
import ./ink
import ./viewer { Film, Shape }

const plinth = "#a8946f"
const door_wood = "#b5702f"
const nose = "#eba583"
const ghost_white = "#fff"
const label_paper = "#fffdf6"
const badge_radius = 11.0
const freeze_seconds = 1.7

// From the middle of a figure to the tip of its nose, as it bends over a shoelace.
const nose_reach = 24.5

// From the middle of a body to a shoulder. A ghost's is the same, and no other ellipse is so wide.
const shoulder_reach = 17.0

// A part of the film that's only just longer than the rounding of its times.
const instant = 1e-6

fn Screen.marker(self) -> Shape { only(@filled("path", ink.cream)) }

pub fn expect_same_show(scene_text: Str, words: Printout, svg: Str, has_cones: Bool) {
  (scene, rows) = (scene_file.parse(scene_text), proofreader.rows_of(scene_text))
  film = Film.parse(svg)
  still = film.still()
  poster = Screen(still, 0.0)
  poster.expect_building(rows)
  poster.expect_figures(words, 0)
  poster.expect_ghost(rows, words, none)
  poster.expect_call_list(words)
  poster.expect_lettering_in_its_columns()
  for role in Role.all { poster.expect_errand_list(scene_text, scene, rows, role) }

  stops = film.stops_of(poster.marker())
  expect stops.size == words.ticks()
  for tick, (arrival, departure) in stops {
    for Sample { time, call, cue, is_over } in samples(film, words, tick, arrival, departure) {
      screen = Screen(film, time)
      screen.expect_figures(words, tick)
      screen.expect_doors(rows, words, tick)
      screen.expect_ghost(rows, words, call)
      screen.expect_card(scene, call, cue, is_over)
      screen.expect_badge(words, tick)
      screen.expect_cue_marks(words, tick)
      is_frozen = call is not none or cue is not none
      if is_frozen { screen.expect_nobody_covered() }
      for role in Role.all {
        screen.expect_posture(words, role, tick)
        if is_frozen {
          screen.expect_label_in_freeze(Screen(film, arrival - instant), words, role, tick)
        } else {
          screen.expect_label(words, role, tick)
        }

        screen.expect_checks(scene, words, role, tick)
        expect screen.wedges(role).size == if has_cones { 1 } else { 0 }
        if has_cones { screen.expect_cone(rows, words, role, tick) }
      }
    }

    for role in Role.all.filter(role => words.is_look(role, tick)) {
      // One label stays up from the tick before a look to the tick after it, but for freezes.
      labels = stops[tick - 1..tick + 2].map(stop => {
        only(Screen(film, stop.0 - instant).bubbles(role)).element
      })

      expect labels[0] == labels[1] == labels[2]
    }

    if tick > 0 {
      Screen(film, (stops[tick - 1].1 + arrival) / 2.0).expect_mid_step(rows, words, tick)
    }
  }
}

// A time to look at the screen, and what should be on it.
data Sample { time: F64, call: Call? = none, cue: CueLine? = none, is_over: Bool = false }

// Both ends of each of the tick's freezes.
fn samples(film: Film, words: Printout, tick: Int, arrival: F64, departure: F64) -> List<Sample> {
  call = words.calls.first_where(listed => listed.tick == tick)
  cues = words.cues.filter(listed => listed.tick == tick)
  (has_card, is_last) = (call is not none or tick == 0, tick == words.ticks() - 1)
  expect (arrival < departure) == (has_card or is_last or not cues.is_empty())

  // The last card comes up on the last tick, but waits for that tick's own cards if it has any.
  var found = List<Sample>()
  if cues.is_empty() {
    found.push(Sample { time: arrival, call, is_over: is_last and not has_card })
    if arrival < departure {
      found.push(Sample { time: departure - instant, call, is_over: is_last })
    }

    return found
  }

  freeze = freeze_seconds / (film.seconds() else panic("the film moves"))
  var start = arrival
  if call is not none {
    found.append([Sample { time: start, call }, Sample { time: start + freeze - instant, call }])
    start += freeze
  }

  for cue in cues {
    found.append([
      Sample { time: start + instant, cue },
      Sample { time: start + freeze - instant, cue },
    ])
    start += freeze
  }

  if is_last {
    for time in [start + instant, departure - instant] {
      found.push(Sample { time, is_over: true })
    }
  } else {
    expect (departure - start).abs() < instant
  }

  found
}

fn Screen.expect_building(self, rows: [Text]) {
  far_corner = @stage.moved(side * F64(rows[0].size), side * F64(rows.size))
  expect 0.0 < @stage.x < far_corner.x < @film.view_box()[2]
  expect 0.0 < @stage.y < far_corner.y < @film.view_box()[3]

  var walls = List<Square>()
  for run in viewer.numbers_in(only(@filled("path", bricks)).path).chunks(5) {
    [x, y, length, 1, _] = run.map(number => rounded(number / side)) else panic("a wall is one row")
    for offset in 0..length { walls.push(Square { x: x + offset, y }) }
  }

  expect walls == squares_with(rows, '#')
  expect @filled("rect", plinth).map(shape => @square_at(@middle_of(shape)))
    == squares_with(rows, 'o')

  // Between two walls, a shut door runs from one to the other.
  for leaf in @filled("rect", door_wood) {
    door = @square_at(@middle_of(leaf))
    around = door.around().map(at => "{Char(rows.get(at.y)?.get(at.x) else ' ')}").join("")
    if around == ".#.#" { expect leaf.placement.angle == 0.0 }
    if around == "#.#." { expect leaf.placement.angle == 90.0 }
  }

  marks = @shapes.filter(shape => shape.text.size == 1 and shape.placement == @stage)
  expect marks.size
    == rows.join("").bytes.count(symbol => symbol is not '#' | 'o' | '+' | '.' | ' ')
  for mark in marks {
    expect squares_with(rows, mark.text[0]) == [@square_at(@middle_of(mark))]
  }
}

fn Screen.expect_figures(self, words: Printout, tick: Int) {
  // No floor or wall is painted over a figure or a ghost.
  backdrop =
    @shapes.find_last_where(shape => shape.fill.starts_with("url(")) else panic("there's a floor")
  expect not @shapes[..backdrop].any(shape => shape.name == "ellipse")

  noses = @filled("ellipse", nose)
  expect noses.size == 2 and noses.all(shape => @film.number(shape, "cx") > 0.0)
  for role in Role.all {
    expect @square_at(@body(role).placement) == words.pose(role, tick).square
    expect noses.any(shape => @pose_of(shape) == words.pose(role, tick))
  }
}

// The head is bent forward only over a shoelace, and a look turns the head without the body.
fn Screen.expect_posture(self, words: Printout, role: Role, tick: Int) {
  (body, head) = (@body(role), @filled("ellipse", nose)[Int(role)])
  bend = (head.placement.x - body.placement.x).hypot(head.placement.y - body.placement.y)
  expect (bend > rounding) == (words.doing(role, tick) == "tie a shoelace")
  if words.is_look(role, tick) { expect @pose_of(body) == words.pose(role, tick - 1) }
}

// A shut door lies across the middle of its square, and an open one has swung out of it.
fn Screen.expect_doors(self, rows: [Text], words: Printout, tick: Int) {
  (doors, leaves) = (squares_with(rows, '+'), @filled("rect", door_wood))
  expect leaves.size == doors.size
  for index, door in doors {
    Point { x, y } = @locate(@middle_of(leaves[index]))
    offset = rounded(4.0 * ((x - F64(door.x)).abs() + (y - F64(door.y)).abs()))
    expect offset == if Role.all.any(role => words.pose(role, tick).square == door) { 4 } else { 0 }
  }
}

// Halfway to `tick`, each is halfway to their square.
fn Screen.expect_mid_step(self, rows: [Text], words: Printout, tick: Int) {
  @expect_ghost(rows, words, none)
  expect not @texts().has("Right on cue.")
  for role in Role.all {
    (from, to) = (words.pose(role, tick - 1).square, words.pose(role, tick).square)
    Point { x, y } = @locate(@body(role).placement)
    expect (rounded(100.0 * x), rounded(100.0 * y)) == (50 * (from.x + to.x), 50 * (from.y + to.y))
  }
}

// The late neighbor's ghost, and the glance from the watcher to the other, show only during a call.
fn Screen.expect_ghost(self, rows: [Text], words: Printout, during: Call?) {
  parts = @filled("ellipse", ghost_white)
  glances = @shapes.filter(
    shape => shape.name == "path" and Role.all.any(role => shape.stroke == ink.coat(role))
  )
  call = during else {
    expect parts.is_empty() and glances.is_empty()
    return
  }

  expect parts.size == 2
  for part in parts {
    expect @pose_of(part) == words.pose_if_late(call.late, call)
      and part.stroke == ink.coat(call.late)
  }

  glance = only(glances)
  watcher: Role = if glance.stroke == ink.coat(:first) { :first } else { :second }
  expect watcher == (words.watcher(call) else call.late.other())
  [from, to] = viewer.numbers_in(glance.path)
      .chunks(2)
      .map(end => @locate(glance.placement.moved(end[0], end[1])))
    else panic("a glance is straight")

  // It ends on the body, which fills the middle half of its square.
  (eye, target) =
    (words.pose_if_late(watcher, call).square, words.pose_if_late(watcher.other(), call).square)
  middle = middle_of(target)
  expect from.gap_to(middle_of(eye)) < rounding
  expect to.gap_to(middle) < 0.25 + rounding
  expect is_unobstructed(rows, [eye, target], Line { from, to })
  if is_unobstructed(rows, [eye, target], Line { from, to: middle }) {
    expect to.gap_to(middle) < rounding
  }
}

fn middle_of(square: Square) -> Point { Point { x: F64(square.x), y: F64(square.y) } }

// The line enters nothing solid, and doesn't squeeze between two that touch at a corner. A door is
// open if it's `occupied`.
fn is_unobstructed(rows: [Text], occupied: [Square], line: Line) -> Bool {
  solids = "#o+ ".bytes
    .flat_map(symbol => squares_with(rows, symbol))
    .filter(square => not occupied.has(square))
  solids.all(solid => {
    middle = middle_of(solid)
    not line.comes_within(0.5 - rounding, middle) and [-1, 1].all(dx => {
      corner = Point { x: middle.x + F64(dx) / 2.0, y: middle.y + 0.5 }
      not (solids.has(solid.moved(dx, 1)) and line.comes_within(rounding, corner))
    })
  })
}

fn Screen.expect_card(self, scene: Scene, during: Call?, on_cue: CueLine?, is_over: Bool) {
  card = @top_card()
  for line in card.lines { @expect_inside(line, card.backing) }

  lines = card.lines.map(shape => shape.text)
  expect lines.size == 2 and lines.has("The End") == is_over
  expect @texts().has("Right on cue.") == (on_cue is not none)
  if is_over {
    expect lines.has("And they never knew.") == (scene.meeting is none)
  } else if on_cue is some(cue) {
    expect lines == ["Right on cue.", cue.sentence[..]]
  } else if during is some(call) {
    expect lines == [call.headline[..], call.what_if[..]]
  }
}

fn Screen.expect_between(self, text: Shape, left: F64, right: F64) {
  (start, end) = @film.ends_of(text)
  expect left - rounding < start and end < right + rounding
}

fn Screen.expect_inside(self, text: Shape, box: Shape) {
  start = box.placement.moved(@film.number(box, "x"), 0.0)
  @expect_between(text, start.x, start.moved(@film.number(box, "width"), 0.0).x)
}

// No words around the stage reach past the card's sides, or a call's into the other column. The
// black ones are on the stage or on a badge.
fn Screen.expect_lettering_in_its_columns(self) {
  card = @card_frame()
  texts = @shapes.filter(shape => shape.name == "text" and shape.fill != ink.black)
  for text in texts { @expect_inside(text, card) }

  (middle, foot) = (@middle_of(card).x, @box_of(card).bottom)
  for text in texts.filter(shape => shape.placement.y > foot) {
    (start, end) = @film.ends_of(text)
    expect (start < middle) == (end < middle)
  }
}

fn Screen.expect_call_list(self, words: Printout) {
  texts = @texts()
  expect texts.count(text => text.starts_with("Tick ")) == min(words.calls.size, 6)
  for rank, call in words.calls.first_items(6) {
    at = texts.find_where(text => text == "Tick {call.tick}. {call.headline}")
      else panic("the call is listed")
    expect texts[at - 1] == "{rank + 1}" and texts[at + 1] == call.what_if
  }
}

// The marker is under a listed call's number on that call's tick.
fn Screen.expect_badge(self, words: Printout, tick: Int) {
  marker = @marker().placement
  badges = @filled("text", ink.black).filter(shape => {
    anchor = @middle_of(shape)
    rounded(anchor.x - marker.x) == 0 and (anchor.y - marker.y).abs() < badge_radius
  })

  rank = words.calls.first_items(6).find_where(call => call.tick == tick)
  expect badges.map(badge => badge.text).join(" ") == (rank.map(index => "{index + 1}") else "")
}

// Each cue has a mark, which the marker is under on the cue's tick. No badge covers its top.
fn Screen.expect_cue_marks(self, words: Printout, tick: Int) {
  marker = @marker().placement
  tops = @filled("path", ink.green).map(mark => {
    [x, y, ..] = viewer.numbers_in(mark.path) else panic("a mark begins at its top")
    mark.placement.moved(x, y)
  })

  expect tops.size == words.cues.size
  expect tops.all(top => badge_radius < marker.y - top.y < 2.5 * badge_radius)
  expect tops.count(top => rounded(top.x - marker.x) == 0)
    == words.cues.count(cue => cue.tick == tick)
}

fn Screen.bubbles(self, role: Role) -> List<Shape> {
  @filled("rect", label_paper).filter(shape => shape.stroke == ink.coat(role))
}

fn Screen.expect_label(self, words: Printout, role: Role, tick: Int) {
  bubbles = @bubbles(role)
  expected: Text = match words.doing(role, tick) {
    "walk" | "turn" | "all done" => {
      expect bubbles.is_empty()
      return
    }
    "start" => words.name(role)
    "tie a shoelace" | "look left" | "look right" => "shoelace"
    "meet at last" => "{words.name(role.other())}!"
    else => words.doing(role, tick)
  }

  bubble = only(bubbles)
  text = @shapes.first_where(shape => shape.element > bubble.element and shape.name == "text")
    else panic("a label has words")
  expect text.text == expected[..]
  @expect_inside(text, bubble)

  // It's just over or under its owner.
  Point { x, y } = @locate(@middle_of(bubble))
  owner = words.pose(role, tick).square
  expect (x - F64(owner.x)).abs() * side < @film.number(bubble, "width") / 2.0
  expect (rounded(y) - owner.y).abs() == 1
  @expect_tail(bubble, owner)
  @expect_clear_of_lettering(bubble)
}

// A label only leaves the place that it had just `before` a freeze if it's in someone's way. It
// then keeps off the other label too, and only steps out if there's no room right above or below
// its owner.
fn Screen.expect_label_in_freeze(self, before: Screen, words: Printout, role: Role, tick: Int) {
  before.expect_label(words, role, tick)
  usual = before.bubbles(role).first() else return @expect_label(words, role, tick)

  others = @bubbles(role.other()).map(bubble => @box_of(bubble))
  if @bubbles(role).first() is some(bubble) {
    @expect_label(words, role, tick)
    if bubble.element == usual.element { return }
    expect not others.any(other => other.overlaps(@box_of(bubble)))
  } else {
    opposite = @box_of(usual).moved_down(2.0 * (@body(role).placement.y - @middle_of(usual).y))
    expect @is_near_someone(opposite) or others.any(other => other.overlaps(opposite))
  }

  expect @is_near_someone(@box_of(usual))
}

// Whether a neighbor or the ghost could reach into this box, by bending over a shoelace.
fn Screen.is_near_someone(self, box: Rectangle) -> Bool {
  reach = nose_reach * @stage.scale
  @shapes
    .filter(shape => shape.name == "ellipse" and @film.number(shape, "ry") == shoulder_reach)
    .any(body => box.overlaps(Rectangle.around(point_of(body.placement), reach, reach)))
}

// The tail starts in the bubble, and its tip is in the owner's square.
fn Screen.expect_tail(self, bubble: Shape, owner: Square) {
  tail = only(@shapes.filter(shape => shape.element == bubble.element - 1))
  [x, y, run, rise, ..] = viewer.numbers_in(tail.path) else panic("a tail is a triangle")
  expect @box_of(bubble).has(point_of(tail.placement.moved(x, y)))

  tip = @locate(tail.placement.moved(x + run, y + rise))
  expect (rounded(100.0 * tip.x), rounded(tip.y)) == (100 * owner.x, owner.y)
}

// The box around each part of the neighbors and the ghost. Only they have ellipses, and each of
// their circles moves with one.
fn Screen.body_parts(self) -> List<Rectangle> {
  ellipses = @shapes.filter(shape => shape.name == "ellipse")
  circles = @shapes.filter(shape => {
    shape.name == "circle" and ellipses.any(ellipse => ellipse.placement == shape.placement)
  })

  (ellipses + circles).map(part => @box_around(part))
}

fn Screen.expect_nobody_covered(self) {
  parts = @body_parts()
  for bubble in @filled("rect", label_paper) {
    expect not parts.any(part => part.overlaps(@box_of(bubble)))
  }
}

// The title is above the label, the card below it and the errand lists to its right, and they're
// all in the picture.
fn Screen.expect_clear_of_lettering(self, bubble: Shape) {
  title = @filled("text", ink.gold)[0]
  descenders = @middle_of(title).y + @film.number(title, "font-size") / 3.0
  card = @box_of(@card_frame())
  lists = only(@filled("text", ink.tint(:first))).placement
  label = @box_of(bubble)
  expect 0.0 < descenders < label.top and label.bottom < card.top < @film.view_box()[3]
  expect 0.0 < label.left and label.right < lists.x < @film.view_box()[2]
}

fn Screen.expect_errand_list(self, scene_text: Str, scene: Scene, rows: [Text], role: Role) {
  neighbor = scene.neighbor(role)
  var expected: List<Text> = [neighbor.name]
  for errand in neighbor.errands {
    expected.append([errand.what, "{Char(rows[errand.square.y][errand.square.x])}"])
    if errand.cue is some(cue) {
      line = scene_text.lines()[cue.line_number - 1]
      keyword = if cue.timing == :during { "during" } else { "after" }
      expected.push("{keyword} {line.cut_text(" {keyword} ").1 else panic("the line has a cue")}")
    }
  }

  corner = only(@filled("text", ink.tint(role))).placement
  lines = @shapes.filter(shape => shape.name == "text" and shape.placement == corner)
  expect lines.map(line => "{line.text}") == expected

  // An errand ends before its place's letter begins.
  for i in 1..lines.size {
    if lines[i].fill == ink.faded {
      @expect_between(lines[i - 1], corner.x, @film.ends_of(lines[i]).0)
    }
  }

  // Each errand and each cue has a row to itself, and the first list ends above the second.
  row_texts = lines.filter(line => line.fill != ink.faded)
  for i in 1..row_texts.size {
    (above, below) = (row_texts[i - 1], row_texts[i])
    expect @film.number(below, "y") - @film.number(above, "y") >= @film.number(below, "font-size")
  }

  if role == :first {
    expect @middle_of(row_texts[row_texts.size - 1]).y
      < only(@filled("text", ink.tint(:second))).placement.y
  }
}

// An errand is checked off from its last tick on. A neighbor's errands need different names.
fn Screen.expect_checks(self, scene: Scene, words: Printout, role: Role, tick: Int) {
  to_come = words.tracks[Int(role)].doings[tick + 1..]
  expect @filled("path", "none").count(shape => shape.stroke == ink.tint(role))
    == scene.neighbor(role).errands.count(errand => not to_come.has(errand.what))
}

fn Screen.wedges(self, role: Role) -> List<Shape> {
  @filled("path", ink.coat(role)).filter(shape => not shape.clip.is_empty())
}

// The wedge is a right angle at the eye. Its clip leaves out every floor that's hidden, and takes
// in those that are straight down a clear row or column.
fn Screen.expect_cone(self, rows: [Text], words: Printout, role: Role, tick: Int) {
  (wedge, pose) = (only(@wedges(role)), words.pose(role, tick))
  expect @pose_of(wedge) == pose
  corners = viewer.numbers_in(wedge.path)
  reach = corners[2]
  expect corners == [0.0, 0.0, reach, -reach, reach]
    and reach >= side * F64(rows.size).hypot(F64(rows[0].size))

  // The other neighbor holds open any door that they're in.
  other = words.pose(role.other(), tick).square
  var opened = copy rows
  opened[other.y] = "{rows[other.y][..other.x]}.{rows[other.y][other.x + 1..]}"
  outline =
    viewer.numbers_in(wedge.clip).chunks(2).map(point => (rounded(point[0]), rounded(point[1])))
  for square in squares_with(opened, '.') {
    is_lit = viewer.is_inside(outline, side * (F64(square.x) + 0.5), side * (F64(square.y) + 0.5))
    if is_lit or square.x == pose.square.x or square.y == pose.square.y {
      expect is_lit
        == Facing.all.any(facing => sight_model.sees(opened, Pose { ..pose, facing }, square))
    }
  }
}
