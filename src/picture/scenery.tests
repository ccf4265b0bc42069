test "doors and walls separate rooms, and pillars don't" {
  expect number_rooms(Plan.parse([".o.+.#."])) == [0, 0, 0, none, 1, none, 2]
}

test "walls are drawn on their own squares" {
  plan = Plan.parse(["##.", "..#"])
  expect area_path(plan, at => plan.tile(at) == :wall) == "M0 0h80v40h-80zM80 40h40v40h-40z"
}
