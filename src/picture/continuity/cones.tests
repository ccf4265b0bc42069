// Checks the sight cones against the model of sight.
import /src/pose { Facing, Pose }
import /src/printout { Printout }
import /src/scene { Role }
import /src/sight_model
import ../ink
import ../viewer { Shape }
import ./geometry { rounded }
import ./screen { Screen, only, side, squares_with }

pub fn wedges(screen: Screen, role: Role) -> List<Shape> {
  screen.filled("path", ink.coat(role)).filter(shape => not shape.clip.is_empty())
}

// The wedge is a right angle at the eye. Its clip leaves out every floor that's hidden, and takes
// in those that are straight down a clear row or column.
pub fn expect_cone(screen: Screen, rows: [Text], words: Printout, role: Role, tick: Int) {
  (wedge, pose) = (only(wedges(screen, role)), words.pose(role, tick))
  expect screen.pose_of(wedge) == pose
  corners = viewer.numbers_in(wedge.path)
  reach = corners[2]
  expect corners == [0.0, 0.0, reach, -reach, reach]
    and reach >= side * F64(rows.size).hypot(F64(rows[0].size))

  // The other neighbor holds open any door that they're in.
  other = words.pose(role.other(), tick).square
  var opened = copy rows
  opened[other.y] = "{rows[other.y][..other.x]}.{rows[other.y][other.x + 1..]}"
  outline =
    viewer.numbers_in(wedge.clip).chunks(2).map(point => (rounded(point[0]), rounded(point[1])))
  for square in squares_with(opened, '.') {
    is_lit = viewer.is_inside(outline, side * (F64(square.x) + 0.5), side * (F64(square.y) + 0.5))
    if is_lit or square.x == pose.square.x or square.y == pose.square.y {
      expect is_lit
        == Facing.all.any(facing => sight_model.sees(opened, Pose { ..pose, facing }, square))
    }
  }
}
