import random
import ./sight_model

// Whether someone on A, looking that way, sees someone on B.
fn a_sees_b(rows: [Str], facing: Facing) -> Bool {
  plan = Plan.parse(rows)
  sees(plan, Pose { square: plan.marks['A'], facing }, plan.marks['B'])
}

test "the view reaches 45 degrees to each side" {
  expect Facing.all.filter(facing => a_sees_b(["A...B"], facing)) == [:northeast, :east, :southeast]
  expect Facing.all.filter(facing => a_sees_b(["A..", "..B"], facing)) == [:east, :southeast]
}

test "walls, pillars, shut doors and the outside hide a neighbor" {
  expect not a_sees_b([each("A.#.B", "A.o.B", "A.+.B", "A. .B")], :east)
}

test "someone in a doorway sees, and is seen from, both sides" {
  plan = Plan.parse(["..+.."])
  doorway = Square { x: 2, y: 0 }
  (side, inward, outward) = each(
    (Square { x: 0, y: 0 }, Facing.east, Facing.west),
    (Square { x: 4, y: 0 }, Facing.west, Facing.east),
  )

  expect sees(plan, Pose { square: side, facing: inward }, doorway)
  expect sees(plan, Pose { square: doorway, facing: outward }, side)
}

expect a_sees_b(["A#", ".B"], :southeast)
expect not a_sees_b(["A#", "#B"], :southeast)

test "a shoulder that sticks out past a pillar is seen" {
  plan = Plan.parse(["A.o..", "....B"])
  (eye, target) = (plan.marks['A'], plan.marks['B'])
  expect first_screen(plan, eye, target, Aim { run: 4, rise: 1 })?.tile == :pillar
  expect screen_between(plan, eye, target) is none
  expect not a_sees_b(["A.o...", "...o.B"], :east)
}

test "someone who shows through the gap between two pillars is seen" {
  expect a_sees_b(
    ["A.....", "......", "......", "......", "......", "...o.o", ".....B"],
    :southeast,
  )
}

type Coordinate = Int where 0 <= it < 7

table Obstacle | symbol: Str {
  wall         | "#"
  pillar       | "o"
  door         | "+"
  outside      | " "
}

// Compares the view from `eye` of every floor and doorway.
fn expect_same_view(rows: [Text], eye: Square, facing: Facing) {
  plan = Plan.parse(rows.map(row => row[..]))
  watcher = Pose { square: eye, facing }
  for target in plan.squares() {
    if rows[target.y][target.x] is not '.' | '+' { continue }
    expect sees(plan, watcher, target) == sight_model.sees(rows, watcher, target)
  }
}

test "sight agrees with a slow model" (
  obstacles: List<(Coordinate, Coordinate, Obstacle)>,
  eye: (Coordinate, Coordinate),
  is_in_doorway: Bool,
  facing: Facing,
) {
  var symbols = [["."; 7]; 7]
  for (x, y, obstacle) in obstacles { symbols[y][x] = obstacle.symbol }
  symbols[eye.1][eye.0] = if is_in_doorway { "+" } else { "." }
  expect_same_view(symbols.map(row => row.join("")), Square { x: eye.0, y: eye.1 }, facing)
}

test "sight agrees with the model down a long gallery" {
  rows: List<Text> = [
    "..........o.........................#...",
    "....................+...................",
    "...............................o.......+",
  ]

  expect_same_view(rows, Square { x: 0, y: each(0..3) }, :east)
}

// A gap that's narrower than a body is too rare for random plans to find.
test "sight agrees with the model past any two pillars, in every direction" {
  set_time_limit(120s)
  (width, height) = (each(1..=8), each(2..=8))
  (east, south) = (width - 1, height - 1)
  for one in 0..width * height {
    for other in 0..=one {
      rows = List.filled_by(height, y => {
        List.filled_by(width, x => if [one, other].has(y * width + x) { "o" } else { "." }).join("")
      })

      plan = Plan.parse(rows.map(row => row[..]))
      for (x, y, facing) in [
        (0, 0, Facing.southeast),
        (east, 0, Facing.southwest),
        (0, south, Facing.northeast),
        (east, south, Facing.northwest),
      ] {
        (watcher, target) =
          (Pose { square: Square { x, y }, facing }, Square { x: east - x, y: south - y })
        if rows[y][x] == 'o' or rows[target.y][target.x] == 'o' { continue }
        expect sees(plan, watcher, target) == sight_model.sees(rows, watcher, target)
      }
    }
  }
}

test "sight agrees with the model across halls of scattered obstacles" {
  set_time_limit(120s)
  var rng = random.new(each(0..200))
  rows = List.filled_by(16, y => {
    List
      .filled_by(20, x => if x + y > 2 and rng.chance(0.1) {
        Obstacle.all[rng.below(4)].symbol
      } else {
        "."
      })
      .join("")
  })

  expect_same_view(rows, Square { x: 0, y: 0 }, :southeast)
}

test "no square that's left untried could have let the watcher see" {
  set_time_limit(120s)
  var rng = random.new(each(0..30))
  rows = List.filled_by(12, _ => {
    List.filled_by(16, _ => if rng.chance(0.15) { "o" } else { "." }).join("")
  })

  plan = Plan.parse(rows.map(row => row[..]))
  (floors, pillars) = (
    plan.squares().filter(at => plan.tile(at) == :floor),
    plan.squares().filter(at => plan.tile(at) == :pillar),
  )
  redrawn = pillars.map(at => plan.with_floor(at))
  eye = floors[rng.below(floors.size)]
  for facing in Facing.all {
    watcher = Pose { square: eye, facing }
    for target in floors {
      if sees(plan, watcher, target) { continue }
      expect sees_without_one(plan, [:pillar], watcher, target)
        == redrawn.any(other => sees(other, watcher, target))
    }
  }
}
