// Checks the ghost and the dotted glance of a close call.
import /src/plan { Square }
import /src/printout { Call, Printout }
import /src/scene { Role }
import ../ink
import ../viewer
import ./geometry { Line, Point }
import ./screen { Screen, only, rounding, squares_with }

const ghost_white = "#fff"

// The late neighbor's ghost, and the glance from the watcher to the other, show only during a call.
pub fn expect_ghost(screen: Screen, rows: [Text], words: Printout, during: Call?) {
  parts = screen.filled("ellipse", ghost_white)
  glances = screen.shapes.filter(
    shape => shape.name == "path" and Role.all.any(role => shape.stroke == ink.coat(role))
  )
  call = during else {
    expect parts.is_empty() and glances.is_empty()
    return
  }

  expect parts.size == 2
  for part in parts {
    expect screen.pose_of(part) == words.pose_if_late(call.late, call)
      and part.stroke == ink.coat(call.late)
  }

  glance = only(glances)
  watcher: Role = if glance.stroke == ink.coat(:first) { :first } else { :second }
  expect watcher == (words.watcher(call) else call.late.other())
  [from, to] = viewer.numbers_in(glance.path)
      .chunks(2)
      .map(end => screen.locate(glance.placement.moved(end[0], end[1])))
    else panic("a glance is straight")

  // It ends on the body, which fills the middle half of its square.
  (eye, target) =
    (words.pose_if_late(watcher, call).square, words.pose_if_late(watcher.other(), call).square)
  middle = middle_of(target)
  expect from.gap_to(middle_of(eye)) < rounding
  expect to.gap_to(middle) < 0.25 + rounding
  expect is_unobstructed(rows, [eye, target], Line { from, to })
  if is_unobstructed(rows, [eye, target], Line { from, to: middle }) {
    expect to.gap_to(middle) < rounding
  }
}

fn middle_of(square: Square) -> Point { Point { x: F64(square.x), y: F64(square.y) } }

// The line enters nothing solid, and doesn't squeeze between two that touch at a corner. A door is
// open if it's `occupied`.
fn is_unobstructed(rows: [Text], occupied: [Square], line: Line) -> Bool {
  solids = "#o+ ".bytes
    .flat_map(symbol => squares_with(rows, symbol))
    .filter(square => not occupied.has(square))
  solids.all(solid => {
    middle = middle_of(solid)
    not line.comes_within(0.5 - rounding, middle) and [-1, 1].all(dx => {
      corner = Point { x: middle.x + F64(dx) / 2.0, y: middle.y + 0.5 }
      not (solids.has(solid.moved(dx, 1)) and line.comes_within(rounding, corner))
    })
  })
}
