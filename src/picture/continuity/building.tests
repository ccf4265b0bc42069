// Checks the walls, pillars, places and doors against the plan's rows.
import /src/plan { Square }
import /src/printout { Printout }
import /src/scene { Role }
import ../viewer
import ./geometry { Point, rounded }
import ./screen { Screen, bricks, only, side, squares_with }

const plinth = "#a8946f"
const door_wood = "#b5702f"

pub fn expect_building(screen: Screen, rows: [Text]) {
  far_corner = screen.stage.moved(side * F64(rows[0].size), side * F64(rows.size))
  expect 0.0 < screen.stage.x < far_corner.x < screen.film.view_box()[2]
  expect 0.0 < screen.stage.y < far_corner.y < screen.film.view_box()[3]

  var walls = List<Square>()
  for run in viewer.numbers_in(only(screen.filled("path", bricks)).path).chunks(5) {
    [x, y, length, 1, _] = run.map(number => rounded(number / side)) else panic("a wall is one row")
    for offset in 0..length { walls.push(Square { x: x + offset, y }) }
  }

  expect walls == squares_with(rows, '#')
  expect screen.filled("rect", plinth).map(shape => screen.square_at(screen.middle_of(shape)))
    == squares_with(rows, 'o')

  // Between two walls, a shut door runs from one to the other.
  for leaf in screen.filled("rect", door_wood) {
    door = screen.square_at(screen.middle_of(leaf))
    around = door.around().map(at => "{Char(rows.get(at.y)?.get(at.x) else ' ')}").join("")
    if around == ".#.#" { expect leaf.placement.angle == 0.0 }
    if around == "#.#." { expect leaf.placement.angle == 90.0 }
  }

  marks = screen.shapes.filter(shape => shape.text.size == 1 and shape.placement == screen.stage)
  expect marks.size
    == rows.join("").bytes.count(symbol => symbol is not '#' | 'o' | '+' | '.' | ' ')
  for mark in marks {
    expect squares_with(rows, mark.text[0]) == [screen.square_at(screen.middle_of(mark))]
  }
}

// A shut door lies across the middle of its square, and an open one has swung out of it.
pub fn expect_doors(screen: Screen, rows: [Text], words: Printout, tick: Int) {
  (doors, leaves) = (squares_with(rows, '+'), screen.filled("rect", door_wood))
  expect leaves.size == doors.size
  for index, door in doors {
    Point { x, y } = screen.locate(screen.middle_of(leaves[index]))
    offset = rounded(4.0 * ((x - F64(door.x)).abs() + (y - F64(door.y)).abs()))
    expect offset == if Role.all.any(role => words.pose(role, tick).square == door) { 4 } else { 0 }
  }
}
