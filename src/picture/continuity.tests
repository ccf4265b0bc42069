// Watches a whole SVG, and compares it with the printed script and list, tick by tick. It knows
// things by their shapes and colors, and tells the time by the marker on the timeline.
import /src/plan { Square }
import /src/pose { Facing, Pose }
import /src/printout { Printout }
import /src/proofreader
import /src/scene { Role }
import ./ink
import ./viewer { Film, Placement, Shape }

const bricks = "url(#bricks)"
const plinth = "#a8946f"
const door_wood = "#b5702f"
const nose = "#eba583"
const side = 40.0

// What's showing at one moment. `stage` is the top left corner of the plan.
data Screen { film: read Film, shapes: List<Shape>, stage: Placement }

fn Screen.new(film: Film, time: F64) -> Screen {
  shapes = film.shapes_at(time)
  stage = only(shapes.filter(shape => shape.fill == bricks)).placement
  Screen { film, shapes, stage }
}

fn only(shapes: [Shape]) -> Shape {
  expect shapes.size == 1
  shapes[0]
}

fn Screen.filled(self, name: Str, fill: Str) -> List<Shape> {
  @shapes.filter(shape => shape.name == name and shape.fill == fill)
}

fn rounded(number: F64) -> Int { number.round().to_int() else panic("it's on the screen") }

// A place on the stage, in squares from the middle of the first.
fn Screen.locate(self, at: Placement) -> (F64, F64) {
  ((at.x - @stage.x) / @stage.scale / side - 0.5, (at.y - @stage.y) / @stage.scale / side - 0.5)
}

// It has to be near the square's middle.
fn Screen.square_at(self, at: Placement) -> Square {
  (x, y) = @locate(at)
  expect (x - x.round()).abs() < 0.2 and (y - y.round()).abs() < 0.2
  Square { x: rounded(x), y: rounded(y) }
}

// Things are drawn facing east.
fn Screen.pose_of(self, shape: Shape) -> Pose {
  degrees = rounded(shape.placement.angle)
  expect degrees % 45 == 0
  Pose { square: @square_at(shape.placement), facing: Facing.all[(degrees / 45 + 2).floor_mod(8)] }
}

// The middle of a rectangle, or the anchor of a text.
fn Screen.middle_of(self, shape: Shape) -> Placement {
  shape.placement.moved(
    @film.number(shape, "x") + @film.number(shape, "width") / 2.0,
    @film.number(shape, "y") + @film.number(shape, "height") / 2.0,
  )
}

fn squares_with(rows: [Text], symbol: u8) -> List<Square> {
  var squares = List<Square>()
  for y, row in rows {
    for x in 0..row.size {
      if row[x] == symbol { squares.push(Square { x, y }) }
    }
  }

  squares
}

pub fn expect_same_show(scene_text: Str, words: Printout, svg: Str) {
  rows = proofreader.rows_of(scene_text)
  film = Film.parse(svg)
  still = film.still()
  Screen(still, 0.0).expect_building(rows)
  Screen(still, 0.0).expect_figures(words, 0)

  stops = film.stops_of(only(Screen(film, 0.0).filled("path", ink.cream)))
  expect stops.size == words.ticks()
  for tick, (arrival, departure) in stops {
    has_call = words.calls.any(call => call.tick == tick)
    expect (arrival < departure) == (has_call or tick == 0 or tick == stops.size - 1)
    var times: List<F64> = [arrival]
    if arrival < departure { times.push(departure - 1e-6) }
    for time in times {
      screen = Screen(film, time)
      screen.expect_figures(words, tick)
      screen.expect_doors(rows, words, tick)
    }

    if tick > 0 {
      Screen(film, (stops[tick - 1].1 + arrival) / 2.0).expect_mid_step(words, tick)
    }
  }
}

fn Screen.expect_building(self, rows: [Text]) {
  far_corner = @stage.moved(side * F64(rows[0].size), side * F64(rows.size))
  expect 0.0 < @stage.x < far_corner.x < @film.view_box()[2]
  expect 0.0 < @stage.y < far_corner.y < @film.view_box()[3]

  var walls = List<Square>()
  for run in viewer.numbers_in(only(@filled("path", bricks)).path).chunks(5) {
    [x, y, length, 1, _] = run.map(number => rounded(number / side)) else panic("a wall is one row")
    for offset in 0..length { walls.push(Square { x: x + offset, y }) }
  }

  expect walls == squares_with(rows, '#')
  expect @filled("rect", plinth).map(shape => @square_at(@middle_of(shape)))
    == squares_with(rows, 'o')

  marks = @shapes.filter(shape => shape.text.size == 1 and shape.placement == @stage)
  expect marks.size == rows.join("").bytes.count(symbol => symbol is not '#' | 'o' | '+' | '.')
  for mark in marks {
    expect squares_with(rows, mark.text[0]) == [@square_at(@middle_of(mark))]
  }
}

fn Screen.body(self, role: Role) -> Placement { only(@filled("ellipse", ink.coat(role))).placement }

fn Screen.expect_figures(self, words: Printout, tick: Int) {
  noses = @filled("ellipse", nose)
  expect noses.size == 2 and noses.all(shape => @film.number(shape, "cx") > 0.0)
  for role in Role.all {
    expect @square_at(@body(role)) == words.pose(role, tick).square
    expect noses.any(shape => @pose_of(shape) == words.pose(role, tick))
  }
}

// A shut door lies across the middle of its square, and an open one has swung out of it.
fn Screen.expect_doors(self, rows: [Text], words: Printout, tick: Int) {
  (doors, leaves) = (squares_with(rows, '+'), @filled("rect", door_wood))
  expect leaves.size == doors.size
  for index, door in doors {
    (x, y) = @locate(@middle_of(leaves[index]))
    offset = rounded(4.0 * ((x - F64(door.x)).abs() + (y - F64(door.y)).abs()))
    expect offset == if Role.all.any(role => words.pose(role, tick).square == door) { 4 } else { 0 }
  }
}

// Halfway to `tick`, each is halfway to their square.
fn Screen.expect_mid_step(self, words: Printout, tick: Int) {
  for role in Role.all {
    (from, to) = (words.pose(role, tick - 1).square, words.pose(role, tick).square)
    (x, y) = @locate(@body(role))
    expect (rounded(100.0 * x), rounded(100.0 * y)) == (50 * (from.x + to.x), 50 * (from.y + to.y))
  }
}
