// Who can see whom. It's all worked out in whole numbers, so no answer depends on rounding.
//
// A door is open only while someone stands in it. With two people in the building, any door between
// them is therefore shut, and sight depends on nothing but their two poses.
import ./plan { Plan, Square, Tile }
import ./pose { Facing, Pose }

// The quarter of the compass that each facing covers, with both of its edges.
spec fn is_in_quarter(facing: Facing, east: Int, south: Int) -> Bool {
  match facing {
    :north => -south >= east.abs()
    :northeast => south <= 0 and east >= 0
    :east => east >= south.abs()
    :southeast => south >= 0 and east >= 0
    :south => south >= east.abs()
    :southwest => south >= 0 and east <= 0
    :west => -east >= south.abs()
    :northwest => south <= 0 and east <= 0
  }
}

// Whether `target` is within 45 degrees of the nose of someone at `eye`.
pub fn is_in_cone(eye: Square, facing: Facing, target: Square) -> Bool {
  claim result == is_in_quarter(facing, target.x - eye.x, target.y - eye.y)

  (dx, dy) = (target.x - eye.x, target.y - eye.y)
  ahead = facing.dx * dx + facing.dy * dy
  aside = facing.dx * dy - facing.dy * dx
  ahead >= aside.abs()
}

// Whether `square` is in the rectangle that has `eye` and `target` at opposite corners.
spec fn is_between(square: Square, eye: Square, target: Square) -> Bool {
  min(eye.x, target.x) <= square.x <= max(eye.x, target.x)
    and min(eye.y, target.y) <= square.y <= max(eye.y, target.y)
}

// There's nothing but floor between them, though either may be in a doorway.
spec fn is_open_floor(plan: Plan, eye: Square, target: Square) -> Bool {
  every square: Square {
    if is_between(square, eye, target) and square != eye and square != target {
      plan.tile(square) == :floor
    }
  }
}

// What blocks the view through `square`, if anything does, while someone stands on `target`.
fn obstacle_on(plan: Plan, square: Square, target: Square) -> Tile? {
  tile = plan.tile(square)
  if square == target or tile == :floor { none } else { tile }
}

// The direction of a line from the middle of the eye's square, on any scale.
pub data Aim { run: Int, rise: Int }

// Whether the line leads to a body on `target`. A body fills the middle half of its square.
fn Aim.leads_to_body(self, eye: Square, target: Square) -> Bool {
  (dx, dy) = (target.x - eye.x, target.y - eye.y)
  (dx == 0 or dx.sign() == @run.sign())
    and (dy == 0 or dy.sign() == @rise.sign())
    and 4 * (dx.abs() * @rise.abs() - dy.abs() * @run.abs()).abs() <= @run.abs() + @rise.abs()
}

// Whether the line goes through the inside of `square`, and doesn't just graze it.
spec fn Aim.enters(self, eye: Square, square: Square) -> Bool {
  2 * ((square.x - eye.x) * @rise - (square.y - eye.y) * @run).abs() < @run.abs() + @rise.abs()
}

// On its way to `target`, the line goes through nothing but floor.
spec fn Aim.is_unobstructed(self, plan: Plan, eye: Square, target: Square) -> Bool {
  every square: Square {
    if is_between(square, eye, target)
        and square != eye
        and square != target
        and @enters(eye, square) {
      plan.tile(square) == :floor
    }
  }
}

// What stops a line. It's two squares that touch at a corner, or else one square twice.
data Screen { tile: Tile, squares: [Square; 2] }

// Turns an `aim` that this screen stops until it just grazes it. `way` is 1 for clockwise, or -1.
fn Screen.edge(self, eye: Square, aim: Aim, way: Int) -> Aim {
  var edge = aim
  for square in @squares {
    for (x, y) in [(-1, -1), (1, -1), (1, 1), (-1, 1)] {
      corner = Aim { run: 2 * (square.x - eye.x) + x, rise: 2 * (square.y - eye.y) + y }
      if way * (edge.run * corner.rise - edge.rise * corner.run) > 0 { edge = corner }
    }
  }

  edge
}

// Follows a line from `eye` until it's stopped or it reaches `target`.
fn first_screen(plan: Plan, eye: Square, target: Square, aim: Aim) -> Screen? {
  require aim.leads_to_body(eye, target)
  claim if is_open_floor(plan, eye, target) { result is none }
  claim if result is none { aim.is_unobstructed(plan, eye, target) }

  Aim { run, rise } = aim
  var square = eye
  while square != target {
    invariant is_between(square, eye, target)

    // Whatever the line enters is floor, or is still to come.
    invariant every other: Square {
      if is_between(other, eye, target)
          and other != eye
          and other != target
          and aim.enters(eye, other) {
        plan.tile(other) == :floor or (is_between(other, square, target) and other != square)
      }
    }

    // How far along the line it leaves this column and this row, on a scale that they share.
    column_end = (1 + 2 * (square.x - eye.x).abs()) * rise.abs()
    row_end = (1 + 2 * (square.y - eye.y).abs()) * run.abs()

    // A line to a body never overshoots its column or its row.
    prove if square.x == target.x { row_end < column_end }
    prove if square.y == target.y { column_end < row_end }

    (across, down) = (square.moved(run.sign(), 0), square.moved(0, rise.sign()))
    if column_end < row_end {
      square = across
    } else if row_end < column_end {
      square = down
    } else {
      // A line may graze a corner, but can't squeeze between two that touch.
      if obstacle_on(plan, across, target) is some(tile)
          and obstacle_on(plan, down, target) is not none {
        return Screen { tile, squares: [across, down] }
      }

      square = square.moved(run.sign(), rise.sign())
    }

    if obstacle_on(plan, square, target) is some(tile) {
      return Screen { tile, squares: [square, square] }
    }
  }

  none
}

pub type View =
  | clear(Aim)    // a line to some part of the body, which is its middle if that's in view
  | hidden(Tile)  // the first thing that hides its middle, if no part is in view

// How a body on `target` looks from `eye`, to someone who's facing it.
pub fn view_of(plan: Plan, eye: Square, target: Square) -> View {
  claim if is_open_floor(plan, eye, target) { result is :clear(_) }
  claim if result is :clear(aim) {
    aim.leads_to_body(eye, target) and aim.is_unobstructed(plan, eye, target)
  }

  middle = Aim { run: target.x - eye.x, rise: target.y - eye.y }
  screen = first_screen(plan, eye, target, middle) else return :clear(middle)

  // Looks past each screen in turn, to each side, until a line gets through or misses the body.
  for way in [1, -1] {
    var aim = screen.edge(eye, middle, way)
    while aim.leads_to_body(eye, target) {
      next = first_screen(plan, eye, target, aim) else return :clear(aim)
      aim = next.edge(eye, aim, way)
    }
  }

  :hidden(screen.tile)
}

// The first thing that hides the middle of `target` from `eye`, or none if any part of a body there
// would be in plain view.
pub fn screen_between(plan: Plan, eye: Square, target: Square) -> Tile? {
  claim if is_open_floor(plan, eye, target) { result is none }

  if view_of(plan, eye, target) is :hidden(tile) { tile } else { none }
}

pub fn sees(plan: Plan, watcher: Pose, target: Square) -> Bool {
  // Nobody can hide by standing on the watcher's own square.
  claim if watcher.square == target { result }

  // Nor can anyone hide in front of the watcher on an open floor, however far away.
  claim if is_open_floor(plan, watcher.square, target) {
    result == is_in_cone(watcher.square, watcher.facing, target)
  }

  is_in_cone(watcher.square, watcher.facing, target)
    and screen_between(plan, watcher.square, target) is none
}

// Whether either sees the other.
pub fn is_sighting(plan: Plan, one: Pose, other: Pose) -> Bool {
  sees(plan, one, other.square) or sees(plan, other, one.square)
}

// Whether someone who's unseen on `target` would be seen if a single square with one of these tiles
// were floor.
pub fn sees_without_one(plan: Plan, tiles: [Tile], watcher: Pose, target: Square) -> Bool {
  claim if result {
    any square: Square {
      0 <= square.x < plan.width
        and 0 <= square.y < plan.height
        and tiles.has(plan.tile(square))
        and sees(plan.with_floor(square), watcher, target)
    }
  }

  eye = watcher.square
  (dx, dy) = (target.x - eye.x, target.y - eye.y)
  for y in min(eye.y, target.y)..=max(eye.y, target.y) {
    for x in min(eye.x, target.x)..=max(eye.x, target.x) {
      // Each try copies the plan, so leave out the squares that no line to the body comes near.
      if ((x - eye.x) * dy - (y - eye.y) * dx).abs() > eye.steps_to(target) { continue }

      square = Square { x, y }
      if tiles.has(plan.tile(square)) and sees(plan.with_floor(square), watcher, target) {
        return true
      }
    }
  }

  false
}
