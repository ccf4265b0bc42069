// Sight cones. Each is a wedge that turns with the head, clipped to what can be seen from its
// square.
// They're only a drawing: src/sight.stet decides who sees whom.
import markup
import /src/plan { Plan, Square }
import /src/scene { Role }
import /src/show { Show }
import ./cast
import ./ink { side }
import ./reel { Reel }

// The view from the middle of `eye`. The other neighbor may be holding a door open.
data View { eye: Square, open_door: Square? }

fn View.is_clear(self, plan: Plan, square: Square) -> Bool {
  plan.tile(square) == :floor or square == @eye or @open_door == square
}

// Where a ray stops, in the stage's units. `angle` is in radians, clockwise from east.
fn View.ray_end(self, plan: Plan, angle: F64) -> (Int, Int) {
  (run, rise) = (angle.cos(), angle.sin())
  var square = @eye, length = 0.0
  while @is_clear(plan, square) {
    column_end = (F64((square.x - @eye.x).abs()) + 0.5) / run.abs()
    row_end = (F64((square.y - @eye.y).abs()) + 0.5) / rise.abs()
    length = min(column_end, row_end)
    square = if column_end < row_end {
      square.moved(if run > 0.0 { 1 } else { -1 }, 0)
    } else {
      square.moved(0, if rise > 0.0 { 1 } else { -1 })
    }
  }

  (x, y) = ink.middle_of(@eye)
  (x + to_stage_units(length * run), y + to_stage_units(length * rise))
}

fn to_stage_units(squares: F64) -> Int {
  (squares * F64(side)).round().to_int() else panic("a ray stops at the edge of the plan")
}

// Whether a shadow can bend at the top left corner of this square.
fn View.has_corner_at(self, plan: Plan, square: Square) -> Bool {
  (a, b) = (@is_clear(plan, square.moved(-1, -1)), @is_clear(plan, square.moved(0, -1)))
  (c, d) = (@is_clear(plan, square.moved(-1, 0)), @is_clear(plan, square))
  not ((a == b and c == d) or (a == c and b == d))
}

// The corners of the area that can be seen, found by casting a ray to each side of every corner.
fn View.outline(self, plan: Plan) -> List<(Int, Int)> {
  var angles = List<F64>()
  for y in 0..=plan.height {
    for x in 0..=plan.width {
      if not @has_corner_at(plan, Square { x, y }) { continue }
      angle = (F64(y - @eye.y) - 0.5).atan2(F64(x - @eye.x) - 0.5)
      angles.extend([angle - 1e-7, angle + 1e-7])
    }
  }

  angles.sort_by(angle => angle)
  var points = List<(Int, Int)>()
  for angle in angles {
    point = @ray_end(plan, angle)

    // Most rays end partway along a wall, and add nothing.
    if points is [.., a, b] and ((a.0 == b.0 == point.0) or (a.1 == b.1 == point.1)) {
      _ = points.pop()
    }

    if points.last() != point { points.push(point) }
  }

  points
}

fn view_on(show: Show, role: Role, tick: Int) -> View {
  other = show.pose(role.other(), tick).square
  open_door: Square? = if show.scene.plan.tile(other) == :door { other } else { none }
  View { eye: show.pose(role, tick).square, open_door }
}

pub fn cone(show: Show, reel: Reel, role: Role) -> Html {
  plan = show.scene.plan
  var outlines = List<(Int, Text)>()
  for tick in 0..show.ticks() {
    view = view_on(show, role, tick)
    if tick > 0 and view == view_on(show, role, tick - 1) { continue }
    outlines.push((tick, "M{view.outline(plan).map(((x, y)) => "{x} {y}").join(" ")}z"))
  }

  reach = (plan.width + plan.height) * side
  wedge: Html = "<path d='M0 0L{reach} {-reach}V{reach}z' fill='{ink.coat(role)}' opacity='.27'/>"
  aimed = reel.moving(cast.positions(show, role), reel.turning(cast.head_angles(show, role), wedge))
  """
    <clipPath id='view{Int(role)}'>{reel.changing_path(outlines)}</clipPath>
    <g clip-path='url(#view{Int(role)})'>{aimed}</g>

    """
}
