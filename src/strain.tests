import ./itinerary { Spot }
import ./stage { part_of, scene_of }

fn strain_of(poses: Str) -> Int {
  scene = scene_of(["A.+..M#B"], ada: ["post at M"])
  route = part_of(poses).poses.map(pose => {
    Step {
      spot: Spot { square: pose.square, errands_done: 0, ticks_worked: 0 },
      facing: pose.facing,
    }
  })

  of_route(scene, Itinerary.new(scene, :first), route)
}

test "looking ahead is more natural than looking aside" {
  expect strain_of("0,0,east 1,0,east")
    < strain_of("0,0,northeast 1,0,northeast")
    < strain_of("0,0,north 1,0,north")
}

test "a shoelace is more natural than pacing, stuttering or blocking a door" {
  shoelace = strain_of("0,0,east 1,0,east 1,0,east 1,0,east 2,0,east 3,0,east 4,0,east")
  expect shoelace < strain_of("0,0,east 1,0,east 0,0,north 1,0,east 2,0,east 3,0,east 4,0,east")
  expect shoelace < strain_of("0,0,east 1,0,east 1,0,east 2,0,east 3,0,east 3,0,east 4,0,east")
  expect shoelace < strain_of("0,0,east 1,0,east 2,0,east 2,0,east 2,0,east 3,0,east 4,0,east")
}
