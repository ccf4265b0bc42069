// Who can see whom. It's all worked out in whole numbers, so no answer depends on rounding.
//
// A door is open only while someone stands in it. With two people in the building, any door between
// them is therefore shut, and sight depends on nothing but their two poses.
import ./plan { Plan, Square, Tile }
import ./pose { Facing, Pose }

// The points of a body that can be glimpsed, in quarters of a square from its middle.
const body_points = [(0, 0), (-1, -1), (1, -1), (1, 1), (-1, 1)]

// Whether `target` is within 45 degrees of the nose of someone at `eye`.
pub fn is_in_cone(eye: Square, facing: Facing, target: Square) -> Bool {
  (dx, dy) = (target.x - eye.x, target.y - eye.y)
  ahead = facing.dx * dx + facing.dy * dy
  aside = facing.dx * dy - facing.dy * dx
  ahead >= aside.abs()
}

// What blocks the view through `square`, if anything does, while someone stands on `target`.
fn obstacle_on(plan: Plan, square: Square, target: Square) -> Tile? {
  tile = plan.tile(square)
  if square == target or tile == :floor { none } else { tile }
}

// Follows the line from the middle of `eye` to one of the body points on `target`.
fn first_obstacle(plan: Plan, eye: Square, target: Square, point: (Int, Int)) -> Tile? {
  (run, rise) = (4 * (target.x - eye.x) + point.0, 4 * (target.y - eye.y) + point.1)
  var square = eye
  while square != target {
    // How far along the line it leaves this column and this row, on a scale that they share.
    column_end = (2 + 4 * (square.x - eye.x).abs()) * rise.abs()
    row_end = (2 + 4 * (square.y - eye.y).abs()) * run.abs()
    (across, down) = (square.moved(run.sign(), 0), square.moved(0, rise.sign()))
    if column_end < row_end {
      square = across
    } else if row_end < column_end {
      square = down
    } else {
      // A line may graze one corner, but can't squeeze between two that touch.
      beside = obstacle_on(plan, across, target)
      if beside is not none and obstacle_on(plan, down, target) is not none { return beside }
      square = square.moved(run.sign(), rise.sign())
    }

    if obstacle_on(plan, square, target) is some(tile) { return tile }
  }

  none
}

// The first thing that hides the middle of `target` from `eye`, or none if any part of a body there
// would be in plain view.
pub fn screen_between(plan: Plan, eye: Square, target: Square) -> Tile? {
  screen = try first_obstacle(plan, eye, target, body_points[0])
  for point in body_points[1..] {
    if first_obstacle(plan, eye, target, point) is none { return none }
  }

  screen
}

pub fn sees(plan: Plan, watcher: Pose, target: Square) -> Bool {
  // Nobody can hide by standing on the watcher's own square.
  claim if watcher.square == target { result }

  is_in_cone(watcher.square, watcher.facing, target)
    and screen_between(plan, watcher.square, target) is none
}

// Whether either sees the other.
pub fn is_sighting(plan: Plan, one: Pose, other: Pose) -> Bool {
  sees(plan, one, other.square) or sees(plan, other, one.square)
}
