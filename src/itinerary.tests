import ./stage { scene_of }

fn spot(x: Int, errands_done: Int = 0, ticks_worked: Int = 0) -> Spot {
  Spot { square: Square { x, y: 0 }, errands_done, ticks_worked }
}

fn ada(ending: Str = "") -> Itinerary {
  errands = ["post at M for 2 facing north", "rest at A for 1"]
  Itinerary.new(scene_of(["A.M..B"], ada: errands, ending: ending), :first)
}

fn Itinerary.moves(self, from: Spot) -> List<(Spot, Int)> {
  var moves = List<(Spot, Int)>()
  @each_move(from, (to, facings) => moves.push((to, facings.list().size)))
  moves
}

test "counts the walks and the errands that are left" {
  expect [spot(0), spot(2), spot(2, 0, 1), spot(2, 1), spot(0, 2)].map(s => ada().ticks_left(s))
    == [7, 5, 4, 3, 0]
  expect ada("meet at B").ticks_left(spot(0)) == 10
}

test "an errand can wait for its turn, but once it's begun it has to be finished" {
  expect ada().moves(spot(0)) == [(spot(0), 8), (spot(1), 5)]
  expect ada().moves(spot(2)) == [(spot(2, 0, 1), 1), (spot(2), 8), (spot(3), 5), (spot(1), 5)]
  expect ada().moves(spot(2, 0, 1)) == [(spot(2, 1), 1)]
}

test "a part records the first tick of each errand" {
  spots = [spot(2), spot(2, 0, 1), spot(2, 1), spot(2, 2), spot(2, 2)]
  expect to_part(spots.map(s => Step { spot: s, facing: :north })).errand_starts == [1, 3]
}

expect Itinerary.new(scene_of(["AoMB"], ada: ["post at M"]), :first) fails Unreachable {
  name: "Ada",
  goal: "'post'",
}

expect Itinerary.new(scene_of(["A#B"], ending: "meet at A"), :second) fails Unreachable {
  name: "Bert",
  goal: "the meeting",
}
