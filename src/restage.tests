import ./sketch { Sketch }
import ./stage { TinyScene, scene_of }

test "waits so as to open one door just as another closes" {
  scene = scene_of(["M+....A", "#.....#", "B+....N"], ada: ["go home at M for 1"], bert: [
    "knock at N for 1",
  ])

  itineraries = itinerary.for_both(scene)
  brief = Brief { role: :second, last_tick: 30, width: 500 }
  better = reroute(scene, itineraries[1], draft.find(scene, itineraries, 10_000), brief)
    else panic("there's a route")

  expect near_miss.find_all(better.to_show(scene))
    .any(miss => miss.gag == :two_doors and miss.delay == 1)
}

test "a new route keeps every rule, and is always found given the width" (
  tiny: TinyScene,
  role: Role,
) {
  expect_new_route(tiny.scene(), role)
}

test "a new route keeps the cues of both neighbors, and is always found given the width" (
  seed: Int,
  role: Role,
) {
  expect_new_route(Sketch.new(seed, 4, 3, max_errands: 3).with_cues(seed, chance: 0.4).scene, role)
}

fn expect_new_route(scene: Scene, role: Role) {
  itineraries = itinerary.for_both(scene) catch _ { return }
  first = draft.find(scene, itineraries, 100_000) catch _ { return }
  brief = Brief { role, last_tick: first.routes[0].size + 5, width: 1_000 }
  better = reroute(scene, itineraries[Int(role)], first, brief) else panic("the old route would do")

  // This panics if a rule is broken.
  expect better.to_show(scene).unseen_ticks <= brief.last_tick + 1
}
