import ./itinerary { Unreachable }
import ./scene { Neighbor }
import ./sketch { Sketch }
import ./stage { TinyScene, scene_of }

fn drafted(scene: Scene, max_nodes: Int = 100_000) -> Show {
  find(scene, [Itinerary.new(scene, :first), Itinerary.new(scene, :second)], max_nodes)
    .to_show(scene)
}

fn swapping_homes(rows: [Str]) -> Scene { scene_of(rows, ada: ["call at B"], bert: ["call at A"]) }

test "they pass in a corridor by way of an alcove" {
  show = drafted(swapping_homes(["A.......B", "##.######"]))
  expect [show.first, show.second].any(part => part.poses.any(pose => pose.square.y == 1))
}

expect drafted(swapping_homes(["A.......B"])) fails NoDraft { is_impossible: true, .. }

test "running out of room isn't taken to mean that there's no way" {
  expect drafted(swapping_homes(["A.......B", "##.######"]), max_nodes: 5) fails NoDraft {
    is_impossible: false,
    ..,
  }
}

test "a meeting adds one tick, on which they see each other" {
  show = drafted(scene_of(["A.+.M.+.B"], ending: "meet at M"))
  expect show.ticks() == show.unseen_ticks + 1
}

// The model tries every pose on every tick. It shares only `sees` with the code.
data Actor { x: Int, y: Int, facing: Facing, work_done: Int }

fn Actor.pose(self) -> Pose { Pose { square: Square { x: @x, y: @y }, facing: @facing } }

fn total_work(neighbor: Neighbor) -> Int { neighbor.errands.sum(errand => Int(errand.ticks)) }

fn Actor.choices(self, plan: Plan, neighbor: Neighbor) -> List<Actor> {
  work = neighbor.errands.flat_map(errand => List.filled_by(Int(errand.ticks), i => (errand, i)))
  var choices = List<Actor>()
  for turn in -2..=2 {
    facing = Facing.all[(Int(@facing) + turn + 8) % 8]
    if work.get(@work_done) is some((errand, ticks_in)) {
      if errand.square == @pose().square and (errand.facing else facing) == facing {
        choices.push(Actor { ..self, facing, work_done: @work_done + 1 })
      }

      if ticks_in > 0 { continue }
    }

    for (dx, dy) in [(0, 0), (1, 0), (-1, 0), (0, 1), (0, -1)] {
      next = Actor { ..self, x: @x + dx, y: @y + dy, facing }
      if plan.tile(next.pose().square) is :floor | :door and dx * facing.dx + dy * facing.dy >= 0 {
        choices.push(next)
      }
    }
  }

  choices
}

fn model_starts(neighbor: Neighbor) -> List<Actor> {
  Facing.all
    .filter(facing => (neighbor.facing else facing) == facing)
    .map(facing => Actor { x: neighbor.start.x, y: neighbor.start.y, facing, work_done: 0 })
}

fn model_is_possible(scene: Scene) -> Bool {
  var pending = model_starts(scene.first).flat_map(a => model_starts(scene.second).map(b => (a, b)))
  var visited = Set.of(pending)
  while pending.pop() is some((a, b)) {
    (at_a, at_b) = (a.pose().square, b.pose().square)
    if sight.sees(scene.plan, a.pose(), at_b) or sight.sees(scene.plan, b.pose(), at_a) { continue }
    are_done = a.work_done == total_work(scene.first) and b.work_done == total_work(scene.second)
    if are_done and scene.meeting is none { return true }

    b_choices = b.choices(scene.plan, scene.second)
    for c in a.choices(scene.plan, scene.first) {
      for d in b_choices {
        if c.pose().square == at_b and d.pose().square == at_a { continue }
        if are_done
            and (scene.meeting == c.pose().square or scene.meeting == d.pose().square)
            and (d.x - c.x).abs() + (d.y - c.y).abs() == 1
            and (c.facing.dx, c.facing.dy) == (d.x - c.x, d.y - c.y)
            and (d.facing.dx, d.facing.dy) == (c.x - d.x, c.y - d.y) {
          return true
        }

        if visited.add((c, d)) { pending.push((c, d)) }
      }
    }
  }

  false
}

fn expect_true_verdict(scene: Scene) {
  _ = drafted(scene) catch e {
    expect e is Unreachable(_) | NoDraft(NoDraft { is_impossible: true, .. })
    expect not model_is_possible(scene)
    return
  }

  expect model_is_possible(scene)
}

test "a scene is called impossible exactly when trying everything finds no way" (tiny: TinyScene) {
  set_time_limit(120s)
  expect_true_verdict(tiny.scene())
}

test "so is one with any errands, facings and meeting place" (seed: Int, is_corridor: Bool) {
  set_time_limit(120s)
  (width, height) = if is_corridor { (1, 6) } else { (2, 3) }
  expect_true_verdict(Sketch.new(seed, width, height, max_errands: 2).scene)
}

test "they're said to be in view from the start only if no way of facing would help" (seed: Int) {
  scene = Sketch.new(seed, 3, 3, max_errands: 0).scene
  is_in_view = model_starts(scene.first)
      .all(a => sight.sees(scene.plan, a.pose(), scene.second.start))
    or model_starts(scene.second).all(b => sight.sees(scene.plan, b.pose(), scene.first.start))

  if is_in_view {
    expect drafted(Scene { ..scene, meeting: none }) fails NoDraft { errands_done: none, .. }
  } else {
    expect drafted(Scene { ..scene, meeting: none }) succeeds
  }
}
