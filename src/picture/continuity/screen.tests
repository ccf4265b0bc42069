// What's showing at one moment of a film. It knows things by their shapes and colors.
import /src/plan { Square }
import /src/pose { Facing, Pose }
import /src/scene { Role }
import ../ink
import ../viewer { Film, Placement, Shape }
import ./geometry { Point, Rectangle, rounded }

pub const bricks = "url(#bricks)"
const card_backing = "#15100c"

// The side of a square, in the stage's units.
pub const side = 40.0

// How far off the drawing's rounding may put a line, in squares.
pub const rounding = 0.001

// `stage` is the top left corner of the plan.
pub data Screen { film: read Film, shapes: List<Shape>, stage: Placement }

pub fn Screen.new(film: Film, time: F64) -> Screen {
  shapes = film.shapes_at(time)
  stage = only(shapes.filter(shape => shape.fill == bricks)).placement
  Screen { film, shapes, stage }
}

pub fn only(shapes: [Shape]) -> Shape {
  expect shapes.size == 1
  shapes[0]
}

pub fn Screen.filled(self, name: Str, fill: Str) -> List<Shape> {
  @shapes.filter(shape => shape.name == name and shape.fill == fill)
}

pub fn Screen.texts(self) -> List<Str> {
  @shapes.filter(shape => shape.name == "text").map(shape => shape.text)
}

pub fn Screen.body(self, role: Role) -> Shape { only(@filled("ellipse", ink.coat(role))) }

// The outer edge of the title card.
pub fn Screen.card_frame(self) -> Shape { @filled("rect", card_backing)[0] }

// A title card's backing, and the lines that are written on it.
pub data Card { backing: Shape, lines: List<Shape> }

// The card that can be read is the one on the last backing.
pub fn Screen.top_card(self) -> Card {
  at = @shapes.find_last_where(shape => shape.fill == card_backing) else panic("there's a card")
  backing = @shapes[at]
  Card { backing, lines: @shapes[at + 1..].filter(shape => shape.placement == backing.placement) }
}

// A place on the stage, in squares from the middle of the first.
pub fn Screen.locate(self, at: Placement) -> Point {
  Point {
    x: (at.x - @stage.x) / @stage.scale / side - 0.5,
    y: (at.y - @stage.y) / @stage.scale / side - 0.5,
  }
}

// It has to be near the square's middle.
pub fn Screen.square_at(self, at: Placement) -> Square {
  Point { x, y } = @locate(at)
  expect (x - x.round()).abs() < 0.2 and (y - y.round()).abs() < 0.2
  Square { x: rounded(x), y: rounded(y) }
}

// Things are drawn facing east.
pub fn Screen.pose_of(self, shape: Shape) -> Pose {
  degrees = rounded(shape.placement.angle)
  expect degrees % 45 == 0
  Pose { square: @square_at(shape.placement), facing: Facing.all[(degrees / 45 + 2).floor_mod(8)] }
}

// The middle of a rectangle, or the anchor of a text.
pub fn Screen.middle_of(self, shape: Shape) -> Placement {
  shape.placement.moved(
    @film.number(shape, "x") + @film.number(shape, "width") / 2.0,
    @film.number(shape, "y") + @film.number(shape, "height") / 2.0,
  )
}

// Where an upright rectangle is on the screen, with its stroke.
pub fn Screen.box_of(self, shape: Shape) -> Rectangle {
  edge = @film.number(shape, "stroke-width")
  start = shape.placement.moved(
    @film.number(shape, "x") - edge / 2.0,
    @film.number(shape, "y") - edge / 2.0,
  )
  end = start.moved(@film.number(shape, "width") + edge, @film.number(shape, "height") + edge)
  Rectangle { left: start.x, top: start.y, right: end.x, bottom: end.y }
}

// The box on the screen that just holds an ellipse or a circle, however it's turned.
pub fn Screen.box_around(self, shape: Shape) -> Rectangle {
  middle = shape.placement.moved(@film.number(shape, "cx"), @film.number(shape, "cy"))
  radius = @film.number(shape, "r")
  (long, short) = (@film.number(shape, "rx") + radius, @film.number(shape, "ry") + radius)
  (cos, sin) = (middle.angle.to_radians().cos(), middle.angle.to_radians().sin())
  (across, down) = ((long * cos).hypot(short * sin), (long * sin).hypot(short * cos))
  Rectangle.around(point_of(middle), middle.scale * across, middle.scale * down)
}

pub fn point_of(at: Placement) -> Point { Point { x: at.x, y: at.y } }

// The squares that have this symbol in a plan's rows.
pub fn squares_with(rows: [Text], symbol: u8) -> List<Square> {
  var squares = List<Square>()
  for y, row in rows {
    for x in 0..row.size {
      if row[x] == symbol { squares.push(Square { x, y }) }
    }
  }

  squares
}
