test "reads each kind of tile, and the marks" {
  plan = Plan.parse(["#+o", " .A7"])
  expect (plan.width, plan.height) == (4, 2)
  expect [0, 1, 2, 3].map(x => plan.tile(Square { x, y: 0 })) == [:wall, :door, :pillar, :outside]
  expect [0, 1, 2, 3].map(x => plan.tile(Square { x, y: 1 })) == [:outside, :floor, :floor, :floor]
  expect plan.marks == Map.of_pairs([('A', Square { x: 2, y: 1 }), ('7', Square { x: 3, y: 1 })])
}

test "everything beyond the edge is outside" (x: Int, y: Int) {
  is_inside = x is 0 | 1 and y is 0 | 1
  expect Plan.parse(["..", ".."]).tile(Square { x, y }) == if is_inside { :floor } else { :outside }
}

expect Plan.parse(["..", ".é"]) fails PlanError { row: 1, .. }
expect Plan.parse(["A.", ".A"]) fails PlanError { row: 1, message: "A marks two squares" }

test "distances go through doors and around walls and pillars" {
  plan = Plan.parse([".o.#.", ".+.#."])
  expect plan.distances_to(Square { x: 0, y: 0 }) == [0, none, 4, none, none, 1, 2, 3, none, none]
}
