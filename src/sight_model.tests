// A model of sight that shares nothing with the code, not even the reading of the plan. It measures
// angles, and creeps along each line in steps so small that they land exactly on every corner that
// the line meets.
import ./plan { Square }
import ./pose { Pose }

// `rows` are as the cartoonist draws them, and all have the same length.
pub fn sees(rows: [Text], watcher: Pose, target: Square) -> Bool {
  eye = watcher.square
  if eye == target { return true }
  (dx, dy) = (target.x - eye.x, target.y - eye.y)
  bearing = F64(dx).atan2(F64(-dy)).to_degrees()
  off_nose = (bearing - 45.0 * F64(Int(watcher.facing))).to_radians()
  if off_nose.cos() < 0.7071 { return false }

  [(0, 0), (1, 1), (1, -1), (-1, 1), (-1, -1)].any(((px, py)) => {
    (run, rise) = (4 * dx + px, 4 * dy + py)
    steps = 2 * max(run.abs(), 1) * max(rise.abs(), 1)
    side = 4 * steps
    for step in 0..steps {
      (x, y) = (eye.x * side + side / 2 + run * step, eye.y * side + side / 2 + rise * step)
      (column, row) = (x / side, y / side)
      is_blocked = match (x % side == 0, y % side == 0) {
        (false, false) => are_solid(rows, [eye, target], [(column, row)])
        (true, true) if run * rise > 0 =>
          are_solid(rows, [eye, target], [(column - 1, row), (column, row - 1)])
        (true, true) => are_solid(rows, [eye, target], [(column - 1, row - 1), (column, row)])
        else => false
      }

      if is_blocked { return false }
    }

    true
  })
}

// A door is open if it's `occupied`.
fn are_solid(rows: [Text], occupied: [Square], squares: [(Int, Int)]) -> Bool {
  squares.all(((x, y)) => match rows[y][x] {
    '#' | 'o' | ' ' => true
    '+' => not occupied.has(Square { x, y })
    else => false
  })
}
