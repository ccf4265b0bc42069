fn pose(x: Int, y: Int, facing: Facing) -> Pose { Pose { square: Square { x, y }, facing } }

expect Facing.northwest.turn_to(:northeast) == 2
expect Facing.north.turn_to(:southwest) == -3
expect Facing.south.turned(:left) == :east and Facing.south.turned(:right) == :west
expect Facing.northeast.turned(:left) == :northwest and Facing.west.turned(:right) == :north

test "a step is one square, onto a floor or a door, and never backward" {
  plan = Plan.parse(["o#..", "+...", ".o.."])
  start = pose(1, 1, :east)
  for next in [start, pose(2, 1, :east), pose(2, 1, :north), pose(0, 1, :south)] {
    expect start.can_become(next, plan)
  }

  expect not start.can_become(pose(3, 1, :east), plan)       // two squares
  expect not start.can_become(pose(2, 2, :east), plan)       // a diagonal
  expect not start.can_become(pose(1, 0, :north), plan)      // a wall
  expect not start.can_become(pose(1, 2, :south), plan)      // a pillar
  expect not start.can_become(pose(0, 1, :southeast), plan)  // backward
  expect not start.can_become(pose(1, 1, :northwest), plan)  // too sharp a turn
}

test "a set of facings turns as its members do" {
  facings = Facings { bits: u8(each(0..256)) }
  expect facings.after_turn()
    == Facings.such_that(next => facings.list().any(facing => facing.can_turn_to(next)))
}
