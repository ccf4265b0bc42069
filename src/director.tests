import ./activity
import ./clash { Clash }
import ./draft { NoDraft }
import ./itinerary { Unreachable }
import ./pose { Pose }
import ./rehearsal { wash_day }
import ./scene { Errand }
import ./scene_file
import ./shared_place { SharedPlace }
import ./sight
import ./sketch { Sketch }
import ./stage { TinyScene, scene_of }

const small_budget = Budget { draft_nodes: 100_000, takes: 2, upsets_per_take: 1, width: 200 }

// Plays the show again with one neighbor dawdling at the start, as the list tells a reader to.
fn replay(show: Show, role: Role, late: Role, delay: Int) -> List<Pose> {
  poses = show.part(role).poses
  if role == late { List.filled(delay, poses[0]) + poses } else { poses }
}

fn expect_true_near_misses(show: Show) {
  for miss in near_miss.find_all(show) {
    watcher = replay(show, miss.watcher, miss.late, miss.delay)[miss.tick]
    target = replay(show, miss.watcher.other(), miss.late, miss.delay)[miss.tick]
    expect sight.sees(show.scene.plan, watcher, target.square)
    expect miss.distance == watcher.square.steps_to(target.square)
    for delay in 0..miss.delay {
      first = replay(show, :first, miss.late, delay)[miss.tick]
      second = replay(show, :second, miss.late, delay)[miss.tick]
      expect not sight.is_sighting(show.scene.plan, first, second)
    }
  }
}

test "wash day is full of narrow and varied near misses" {
  show = direct(scene_file.parse(wash_day), 1, small_budget)
  misses = near_miss.find_all(show)
  expect misses.count(miss => miss.delay == 1) >= 10
  expect Set.of(misses.map(miss => miss.gag)).size >= 4
  expect misses.any(miss => miss.gag == :two_doors)
  expect activity.activities(show, :first).has(:tying_shoelace)
  expect_true_near_misses(show)
}

test "the seed decides the show" {
  scene = scene_file.parse(wash_day)
  show = direct(scene, 1, small_budget)
  expect direct(scene, 1, small_budget).first == show.first
  expect direct(scene, 2, small_budget).first != show.first
}

test "neighbors who can't come near each other just get on with it" {
  show = direct(scene_of(["A...M#B"], ada: ["post at M for 2"]), 1, small_budget)
  expect show.ticks() == 7
  expect show.first.poses.all(pose => pose.facing == :east)
  expect show.second.poses.all(pose => pose == show.second.poses[0])
}

test "with nothing to do, the show is one tick long" {
  expect direct(scene_of(["AB"]), 1, small_budget).ticks() == 1
}

// Making the Show has already checked the other rules.
test "any scene that can be played is, however narrow the search" (
  tiny: TinyScene,
  seed: Int,
  width: u8,
) {
  show = direct(tiny.scene(), seed, Budget { ..small_budget, width }) catch e {
    expect e is Unreachable(_) | NoDraft(:seen_from_start | :impossible(_))
    return
  }

  expect_true_near_misses(show)
}

test "wash day keeps its near misses when Bert has to follow Ada to the post" {
  cued = wash_day.replace("north\n  feed", "north after \"check the post\" within 4\n  feed")
  show = direct(scene_file.parse(cued), each(1, 2, 3), small_budget)
  expect 1 <= show.second.errand_starts[2] - (show.first.errand_starts[0] + 2) <= 4
  expect near_miss.find_all(show).count(miss => miss.delay == 1) >= 10
  expect_true_near_misses(show)
}

test "any scene with cues that can be played is, however narrow the search" (seed: Int, width: u8) {
  scene = Sketch.new(seed, 4, 3, max_errands: 3).with_cues(seed, chance: 0.4).scene
  show = direct(scene, seed, Budget { ..small_budget, width }) catch e {
    expect e is Clash(_)
      | SharedPlace(_)
      | Unreachable(_)
      | NoDraft(:seen_from_start | :impossible(_))
    return
  }

  expect_true_near_misses(show)
}

test "neighbors who are walled apart, with nowhere to go, play any cues that don't clash" (
  seed: Int,
) {
  written = Sketch.new(seed, 2, 2, max_errands: 5).with_cues(seed, chance: 0.4).scene
  var scene = scene_of(["A#B"])
  scene.first.errands = written.first.errands.map(errand => Errand {
    ..errand,
    square: scene.first.start,
    facing: none,
  })

  scene.second.errands = written.second.errands.map(errand => Errand {
    ..errand,
    square: scene.second.start,
    facing: none,
  })

  _ = direct(scene, seed, small_budget) catch e {
    expect e is Clash(_)
    return
  }
}
