// Whether someone on A, looking that way, sees someone on B.
fn a_sees_b(rows: [Str], facing: Facing) -> Bool {
  plan = Plan.parse(rows)
  sees(plan, Pose { square: plan.marks['A'], facing }, plan.marks['B'])
}

test "the view reaches 45 degrees to each side" {
  expect Facing.all.filter(facing => a_sees_b(["A...B"], facing)) == [:northeast, :east, :southeast]
  expect Facing.all.filter(facing => a_sees_b(["A..", "..B"], facing)) == [:east, :southeast]
}

test "walls, pillars, shut doors and the outside hide a neighbor" {
  expect not a_sees_b([each("A.#.B", "A.o.B", "A.+.B", "A. .B")], :east)
}

test "someone in a doorway sees, and is seen from, both sides" {
  plan = Plan.parse(["..+.."])
  doorway = Square { x: 2, y: 0 }
  (side, inward, outward) = each(
    (Square { x: 0, y: 0 }, Facing.east, Facing.west),
    (Square { x: 4, y: 0 }, Facing.west, Facing.east),
  )

  expect sees(plan, Pose { square: side, facing: inward }, doorway)
  expect sees(plan, Pose { square: doorway, facing: outward }, side)
}

expect a_sees_b(["A#", ".B"], :southeast)
expect not a_sees_b(["A#", "#B"], :southeast)

test "a shoulder that sticks out past a pillar is seen" {
  plan = Plan.parse(["A.o..", "....B"])
  (eye, target) = (plan.marks['A'], plan.marks['B'])
  expect first_obstacle(plan, eye, target, (0, 0)) == :pillar
  expect screen_between(plan, eye, target) is none
  expect not a_sees_b(["A.o...", "...o.B"], :east)
}

type Coordinate = Int where 0 <= it < 7

// A model that shares nothing with the code. It measures angles, and creeps along each line in
// steps so small that they land exactly on every corner that the line meets.
fn model_sees(solid: Set<(Int, Int)>, eye: (Int, Int), facing: Facing, target: (Int, Int)) -> Bool {
  if eye == target { return true }
  (dx, dy) = (target.0 - eye.0, target.1 - eye.1)
  bearing = F64(dx).atan2(F64(-dy)).to_degrees()
  off_nose = (bearing - 45.0 * F64(Int(facing))).to_radians()
  if off_nose.cos() < 0.7071 { return false }

  [(0, 0), (1, 1), (1, -1), (-1, 1), (-1, -1)].any(((px, py)) => {
    (run, rise) = (4 * dx + px, 4 * dy + py)
    steps = 2 * max(run.abs(), 1) * max(rise.abs(), 1)
    side = 4 * steps
    for step in 0..steps {
      (x, y) = (eye.0 * side + side / 2 + run * step, eye.1 * side + side / 2 + rise * step)
      (column, row) = (x / side, y / side)
      is_blocked = match (x % side == 0, y % side == 0) {
        (false, false) => solid.has((column, row))
        (true, true) if run * rise > 0 =>
          solid.has_all(Set.of([(column - 1, row), (column, row - 1)]))
        (true, true) => solid.has_all(Set.of([(column - 1, row - 1), (column, row)]))
        else => false
      }

      if is_blocked { return false }
    }

    true
  })
}

test "sight agrees with a slow model" (
  walls: List<(Coordinate, Coordinate)>,
  eye: (Coordinate, Coordinate),
  facing: Facing,
) {
  var rows = List<Text>(), solid = Set<(Int, Int)>()
  for y in 0..7 {
    rows.push("")
    for x in 0..7 {
      is_wall = walls.any(wall => wall.0 == x and wall.1 == y) and (x != eye.0 or y != eye.1)
      if is_wall { solid.add((x, y)) }
      rows[y].add(if is_wall { "#" } else { "." })
    }
  }

  plan = Plan.parse(rows.map(row => row[..]))
  watcher = Pose { square: Square { x: eye.0, y: eye.1 }, facing }
  for y in 0..7 {
    for x in 0..7 {
      if solid.has((x, y)) { continue }
      expect sees(plan, watcher, Square { x, y })
        == model_sees(solid, (eye.0, eye.1), facing, (x, y))
    }
  }
}
