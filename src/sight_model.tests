// A model of sight that shares nothing with the code, not even the reading of the plan. It measures
// angles, and creeps along each line in steps so small that they land exactly on every corner that
// the line meets.
import ./plan { Square }
import ./pose { Pose }

// `rows` are as the cartoonist draws them, and all have the same length.
pub fn sees(rows: [Text], watcher: Pose, target: Square) -> Bool {
  eye = watcher.square
  if eye == target { return true }
  (dx, dy) = (target.x - eye.x, target.y - eye.y)
  bearing = F64(dx).atan2(F64(-dy)).to_degrees()
  off_nose = (bearing - 45.0 * F64(Int(watcher.facing))).to_radians()
  off_nose.cos() >= 0.7071 and lines_to_body(dx, dy).any(line => is_clear(rows, eye, target, line))
}

// The lines that are worth trying, in quarters of a square. A body fills the middle half of its
// square, and any part of it that shows has an edge, at one of its own corners or of some square's.
fn lines_to_body(dx: Int, dy: Int) -> List<(Int, Int)> {
  var lines = [(1, 1), (1, -1), (-1, 1), (-1, -1)].map(((x, y)) => (4 * dx + x, 4 * dy + y))
  angles = lines.map(line => angle_between((dx, dy), line)).sorted_by(angle => angle)
  for x in min(dx, 0)..=max(dx, 0) + 1 {
    for y in min(dy, 0)..=max(dy, 0) + 1 {
      corner = (4 * x - 2, 4 * y - 2)
      if angles[0] < angle_between((dx, dy), corner) < angles[3] { lines.push(corner) }
    }
  }

  lines
}

fn angle_between(one: (Int, Int), other: (Int, Int)) -> F64 {
  F64(one.0 * other.1 - one.1 * other.0).atan2(F64(one.0 * other.0 + one.1 * other.1))
}

fn is_clear(rows: [Text], eye: Square, target: Square, line: (Int, Int)) -> Bool {
  (run, rise) = line
  side = 4 * run.abs() * rise.abs()
  var x = eye.x * side + side / 2, y = eye.y * side + side / 2
  loop {
    (column, row) = (x / side, y / side)
    is_blocked = match (x % side == 0, y % side == 0) {
      (false, false) if (column, row) == (target.x, target.y) => return true
      (false, false) => are_solid(rows, [eye, target], [(column, row)])
      (true, true) if run * rise > 0 =>
        are_solid(rows, [eye, target], [(column - 1, row), (column, row - 1)])
      (true, true) => are_solid(rows, [eye, target], [(column - 1, row - 1), (column, row)])
      else => false
    }

    if is_blocked { return false }
    x += run
    y += rise
  }
}

// A door is open if it's `occupied`.
fn are_solid(rows: [Text], occupied: [Square], squares: [(Int, Int)]) -> Bool {
  squares.all(((x, y)) => match rows[y][x] {
    '#' | 'o' | ' ' => true
    '+' => not occupied.has(Square { x, y })
    else => false
  })
}
