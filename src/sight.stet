// Who can see whom. It's all worked out in whole numbers, so no answer depends on rounding.
//
// A door is open only while someone stands in it. With two people in the building, any door between
// them is therefore shut, and sight depends on nothing but their two poses.
import ./plan { Plan, Square, Tile }
import ./pose { Facing, Pose }

// The points of a body that can be glimpsed, in quarters of a square from its middle.
const body_points = [(0, 0), (-1, -1), (1, -1), (1, 1), (-1, 1)]

// The quarter of the compass that each facing covers, with both of its edges.
spec fn is_in_quarter(facing: Facing, east: Int, south: Int) -> Bool {
  match facing {
    :north => -south >= east.abs()
    :northeast => south <= 0 and east >= 0
    :east => east >= south.abs()
    :southeast => south >= 0 and east >= 0
    :south => south >= east.abs()
    :southwest => south >= 0 and east <= 0
    :west => -east >= south.abs()
    :northwest => south <= 0 and east <= 0
  }
}

// Whether `target` is within 45 degrees of the nose of someone at `eye`.
pub fn is_in_cone(eye: Square, facing: Facing, target: Square) -> Bool {
  claim result == is_in_quarter(facing, target.x - eye.x, target.y - eye.y)

  (dx, dy) = (target.x - eye.x, target.y - eye.y)
  ahead = facing.dx * dx + facing.dy * dy
  aside = facing.dx * dy - facing.dy * dx
  ahead >= aside.abs()
}

// Whether `square` is in the rectangle that has `eye` and `target` at opposite corners.
spec fn is_between(square: Square, eye: Square, target: Square) -> Bool {
  min(eye.x, target.x) <= square.x <= max(eye.x, target.x)
    and min(eye.y, target.y) <= square.y <= max(eye.y, target.y)
}

// There's nothing but floor between them, though either may be in a doorway.
spec fn is_open_floor(plan: Plan, eye: Square, target: Square) -> Bool {
  every square: Square {
    if is_between(square, eye, target) and square != eye and square != target {
      plan.tile(square) == :floor
    }
  }
}

// What blocks the view through `square`, if anything does, while someone stands on `target`.
fn obstacle_on(plan: Plan, square: Square, target: Square) -> Tile? {
  tile = plan.tile(square)
  if square == target or tile == :floor { none } else { tile }
}

// A line that has reached its last column, and not its last row, leaves the row first.
proof fn never_overshoots(columns: Int, run: Int, rows: Int, rise: Int) {
  require 0 <= run < 2 + 4 * columns and 0 < 2 + 4 * rows < rise
  claim (2 + 4 * rows) * run < (2 + 4 * columns) * rise
}

// Follows the line from the middle of `eye` to one of the body points on `target`.
fn first_obstacle(plan: Plan, eye: Square, target: Square, point: (Int, Int)) -> Tile? {
  proved require point.0.abs() <= 1 and point.1.abs() <= 1
  claim if is_open_floor(plan, eye, target) { result is none }

  (run, rise) = (4 * (target.x - eye.x) + point.0, 4 * (target.y - eye.y) + point.1)
  var square = eye
  while square != target {
    invariant is_between(square, eye, target)

    // How far along the line it leaves this column and this row, on a scale that they share.
    column_end = (2 + 4 * (square.x - eye.x).abs()) * rise.abs()
    row_end = (2 + 4 * (square.y - eye.y).abs()) * run.abs()
    spec (columns, rows) = ((square.x - eye.x).abs(), (square.y - eye.y).abs())
    prove if square.x == target.x { row_end < column_end } by {
      never_overshoots(columns, run.abs(), rows, rise.abs())
    }

    prove if square.y == target.y { column_end < row_end } by {
      never_overshoots(rows, rise.abs(), columns, run.abs())
    }

    (across, down) = (square.moved(run.sign(), 0), square.moved(0, rise.sign()))
    if column_end < row_end {
      square = across
    } else if row_end < column_end {
      square = down
    } else {
      // A line may graze one corner, but can't squeeze between two that touch.
      beside = obstacle_on(plan, across, target)
      if beside is not none and obstacle_on(plan, down, target) is not none { return beside }
      square = square.moved(run.sign(), rise.sign())
    }

    if obstacle_on(plan, square, target) is some(tile) { return tile }
  }

  none
}

// The first thing that hides the middle of `target` from `eye`, or none if any part of a body there
// would be in plain view.
pub fn screen_between(plan: Plan, eye: Square, target: Square) -> Tile? {
  claim if is_open_floor(plan, eye, target) { result is none }

  screen = try first_obstacle(plan, eye, target, body_points[0])
  for point in body_points[1..] {
    if first_obstacle(plan, eye, target, point) is none { return none }
  }

  screen
}

pub fn sees(plan: Plan, watcher: Pose, target: Square) -> Bool {
  // Nobody can hide by standing on the watcher's own square.
  claim if watcher.square == target { result }

  // Nor can anyone hide in front of the watcher on an open floor, however far away.
  claim if is_open_floor(plan, watcher.square, target) {
    result == is_in_cone(watcher.square, watcher.facing, target)
  }

  is_in_cone(watcher.square, watcher.facing, target)
    and screen_between(plan, watcher.square, target) is none
}

// Whether either sees the other.
pub fn is_sighting(plan: Plan, one: Pose, other: Pose) -> Bool {
  sees(plan, one, other.square) or sees(plan, other, one.square)
}
