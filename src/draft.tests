import random
import ./itinerary { Unreachable }
import ./proofreader
import ./rehearsal
import ./scene { Errand, Neighbor }
import ./sketch { Sketch }
import ./stage { TinyScene, scene_of }

fn drafted(scene: Scene, max_nodes: Int = 100_000) -> Show {
  find(scene, itinerary.for_both(scene), max_nodes).to_show(scene)
}

fn swapping_homes(rows: [Str]) -> Scene { scene_of(rows, ada: ["call at B"], bert: ["call at A"]) }

test "they pass in a corridor by way of an alcove" {
  show = drafted(swapping_homes(["A.......B", "##.######"]))
  expect [show.first, show.second].any(part => part.poses.any(pose => pose.square.y == 1))
}

expect drafted(swapping_homes(["A.......B"])) fails :impossible(_)

test "running out of room isn't taken to mean that there's no way" {
  expect drafted(swapping_homes(["A.......B", "##.######"]), max_nodes: 5) fails :gave_up(_)
}

test "a meeting adds one tick, on which they see each other" {
  show = drafted(scene_of(["A.+.M.+.B"], ending: "meet at M"))
  expect show.ticks() == show.unseen_ticks + 1
}

test "whoever's errand is named waits, if the other has far to come" {
  show = drafted(
    scene_of(["A#B{".".repeat(300)}M"], ada: ["ring at A"], bert: [
      "answer at M after \"ring\" within 2",
    ]),
    max_nodes: 5000,
  )

  expect (show.first.errand_starts, show.second.errand_starts) == ([298], [302])
}

test "cues that run both ways are kept as early as they can be" {
  ada = [
    "ring at A",
    "call out at A after \"stir\" within 1",
    "grumble at A after \"answer\" within 1",
  ]
  bert = ["fetch a coat at M", "stir at M after \"ring\" within 1", "answer at M"]
  show = drafted(scene_of(["A#B{".".repeat(300)}M"], ada, bert), max_nodes: 5000)
  expect (show.first.errand_starts, show.second.errand_starts) == ([302, 308, 311], [302, 305, 308])
}

test "a long countdown leaves time for an about-face between two errands" {
  rows = ["A.......#B{".".repeat(150)}M{".".repeat(150)}N"] + List.filled(7, "........")
  show = drafted(
    scene_of(rows.map(row => row[..]), ada: ["ring at A"], bert: [
      "look up at M facing north",
      "look down at M facing south",
      "answer at N after \"ring\" within 200",
    ]),
    max_nodes: 10_000,
  )

  expect (show.first.errand_starts, show.second.errand_starts) == ([108], [152, 156, 310])
}

test "a long errand waits its turn, if the other needs its square first to be in time" {
  rows = ["A{".".repeat(19)}"] + List.filled(18, ".".repeat(20)) + ["M{".".repeat(18)}B"]
  bert = ["dust at A", "report at M after \"nap\" within 4"]
  show = drafted(scene_of(rows.map(row => row[..]), ["nap at A for 300"], bert), max_nodes: 50_000)
  expect show.second.errand_starts[0] < show.first.errand_starts[0]
}

test "a cue that leaves no time for a walk makes a scene impossible, however large" {
  rows =
    ["A{".".repeat(30)}#B{".".repeat(30)}M"] + List.filled(30, "{".".repeat(31)}#{".".repeat(32)}")
  bert = ["wake at B after \"ring\"", "answer at M after \"ring\" within 34"]
  expect drafted(
    scene_of(rows.map(row => row[..]), ["ring at A"], bert),
    max_nodes: 100,
  ) fails :impossible(_)
}

test "the longest within doesn't keep the search from finding that there's no way" {
  bert = ["call at A after \"ring\" within 2147483647"]
  expect drafted(scene_of(["A.......B"], ["ring at A", "call at B"], bert)) fails :impossible(_)
}

// A plot on wash day's plan, in which Ada's fern holds up Bert's paper, though no cue says so.
// Either he needs her square, or he'd be facing her from the next.
fn held_up(seed: Int, within: Int) -> Scene {
  var rng = random.new(seed), places = "MKPWCLD".char_list()
  rng.shuffle(edit places)
  lengths = List.filled_by(4, _ => rng.between(30, 60))
  seat = if rng.chance(0.5) { "F" } else { "E facing east" }
  rows = proofreader.rows_of(rehearsal.wash_day.replace("#....F", "#...EF"))
  scene_of(
    rows.map(row => row[..]),
    ada: [
      "coal at {places[0]}",
      "fern at F for {lengths[0]} after \"parrot\" within {rng.between(10, 30)}",
    ],
    bert: [
      "socks at {places[1]} for {lengths[1]}",
      "parrot at {places[2]} for {lengths[2]}",
      "paper at {seat} for {lengths[3]} after \"coal\" within {within}",
    ],
  )
}

test "a plot that can be played is, however loose its cue" {
  set_time_limit(120s)

  // The least of these leaves time for the longest walk and the longest fern.
  scene = held_up(each(0..10), within: each(90, 120, 160, 2_147_483_647))
  expect drafted(scene, max_nodes: 200_000) succeeds
}

// The model tries every pose on every tick. It shares only `sees` with the code. `ticks_since` has
// how long ago each errand's last tick was, while the other neighbor may need to know.
data Actor { x: Int, y: Int, facing: Facing, work_done: Int, ticks_since: [Int; 3] = [0; 3] }

fn Actor.pose(self) -> Pose { Pose { square: Square { x: @x, y: @y }, facing: @facing } }

fn total_work(neighbor: Neighbor) -> Int { neighbor.errands.sum(errand => Int(errand.ticks)) }

fn Actor.choices(self, plan: Plan, neighbor: Neighbor) -> List<Actor> {
  work = neighbor.errands.flat_map(errand => List.filled_by(Int(errand.ticks), i => (errand, i)))
  var choices = List<Actor>()
  for turn in -2..=2 {
    facing = Facing.all[(Int(@facing) + turn + 8) % 8]
    if work.get(@work_done) is some((errand, ticks_in)) {
      if errand.square == @pose().square and (errand.facing else facing) == facing {
        choices.push(Actor { ..self, facing, work_done: @work_done + 1 })
      }

      if ticks_in > 0 { continue }
    }

    for (dx, dy) in [(0, 0), (1, 0), (-1, 0), (0, 1), (0, -1)] {
      next = Actor { ..self, x: @x + dx, y: @y + dy, facing }
      if plan.tile(next.pose().square) is :floor | :door and dx * facing.dx + dy * facing.dy >= 0 {
        choices.push(next)
      }
    }
  }

  choices
}

fn work_before(errands: [Errand], index: Int) -> Int {
  errands[..index].sum(errand => Int(errand.ticks))
}

// Whether the tick that led to `next` was spent on this errand.
fn Actor.works_on(self, next: Actor, errands: [Errand], index: Int) -> Bool {
  next.work_done > @work_done
    and work_before(errands, index) <= @work_done < work_before(errands, index + 1)
}

// Whether one neighbor's move keeps their cues, given the other's on the same tick.
fn keeps_cues(
  own: [Errand],
  move: (Actor, Actor),
  others: [Errand],
  other_move: (Actor, Actor),
) -> Bool {
  for index, errand in own {
    cue = errand.cue else continue
    if not move.0.works_on(move.1, own, index) { continue }
    has_begun = move.0.work_done > work_before(own, index)
    is_over = other_move.0.work_done >= work_before(others, cue.named + 1)
    is_kept = match cue.timing {
      :during => other_move.0.works_on(other_move.1, others, cue.named)
      :after(none) => is_over
      :after(some(limit)) => has_begun or (is_over and other_move.0.ticks_since[cue.named] < limit)
    }

    if not is_kept { return false }
  }

  true
}

// Counts a tick for each errand that was already over. The count stops at the longest `within`
// that's still to be kept, so that there's an end to the actors to try.
fn Actor.aged(self, before: Actor, own: [Errand], other: Actor, others: [Errand]) -> Actor {
  var ticks_since = [0; 3]
  for index, errand in others {
    if errand.cue is some(cue)
        and cue.timing is :after(some(limit))
        and other.work_done <= work_before(others, index)
        and before.work_done >= work_before(own, cue.named + 1) {
      ticks_since[cue.named] =
        max(ticks_since[cue.named], min(before.ticks_since[cue.named] + 1, limit))
    }
  }

  Actor { ..self, ticks_since }
}

fn model_starts(neighbor: Neighbor) -> List<Actor> {
  Facing.all
    .filter(facing => (neighbor.facing else facing) == facing)
    .map(facing => Actor { x: neighbor.start.x, y: neighbor.start.y, facing, work_done: 0 })
}

fn model_is_possible(scene: Scene) -> Bool {
  var pending = model_starts(scene.first).flat_map(a => model_starts(scene.second).map(b => (a, b)))
  var visited = Set.of(pending)
  while pending.pop() is some((a, b)) {
    (at_a, at_b) = (a.pose().square, b.pose().square)
    if sight.sees(scene.plan, a.pose(), at_b) or sight.sees(scene.plan, b.pose(), at_a) { continue }
    are_done = a.work_done == total_work(scene.first) and b.work_done == total_work(scene.second)
    if are_done and scene.meeting is none { return true }

    b_choices = b.choices(scene.plan, scene.second)
    for c in a.choices(scene.plan, scene.first) {
      for d in b_choices {
        if c.pose().square == at_b and d.pose().square == at_a { continue }
        if are_done
            and (scene.meeting == c.pose().square or scene.meeting == d.pose().square)
            and (d.x - c.x).abs() + (d.y - c.y).abs() == 1
            and (c.facing.dx, c.facing.dy) == (d.x - c.x, d.y - c.y)
            and (d.facing.dx, d.facing.dy) == (c.x - d.x, c.y - d.y) {
          return true
        }

        (hers, his) = (scene.first.errands, scene.second.errands)
        if not keeps_cues(hers, (a, c), his, (b, d)) or not keeps_cues(his, (b, d), hers, (a, c)) {
          continue
        }

        next = (c.aged(a, hers, d, his), d.aged(b, his, c, hers))
        if visited.add(next) { pending.push(next) }
      }
    }
  }

  false
}

fn expect_true_verdict(scene: Scene) {
  _ = drafted(scene) catch e {
    expect e is Unreachable(_) | NoDraft(:seen_from_start | :impossible(_))
    expect not model_is_possible(scene)
    return
  }

  expect model_is_possible(scene)
}

test "a scene is called impossible exactly when trying everything finds no way" (tiny: TinyScene) {
  set_time_limit(120s)
  expect_true_verdict(tiny.scene())
}

test "a scene with any errands, facings and meeting is called impossible exactly when it is" (
  seed: Int,
  is_corridor: Bool,
) {
  set_time_limit(120s)
  (width, height) = if is_corridor { (1, 6) } else { (2, 3) }
  expect_true_verdict(Sketch.new(seed, width, height, max_errands: 2).scene)
}

test "a scene with cues is called impossible exactly when it is" (seed: Int, is_corridor: Bool) {
  set_time_limit(120s)
  (width, height) = if is_corridor { (1, 5) } else { (2, 2) }
  expect_true_verdict(
    Sketch.new(seed, width, height, max_errands: 3).with_cues(seed, chance: 0.5).scene
  )
}

test "a wary search finds a way exactly when trying everything does" (
  seed: Int,
  is_corridor: Bool,
) {
  set_time_limit(120s)
  (width, height) = if is_corridor { (1, 5) } else { (2, 2) }
  scene = Sketch.new(seed, width, height, max_errands: 3).with_cues(seed, chance: 0.5).scene
  itineraries = itinerary.for_both(scene) catch _ { return }
  timetable = Timetable.new(scene, itineraries) catch _ { return }
  var search = Search.new(scene, itineraries, timetable, :wary)
  show = search.run(100_000).map(draft => draft.to_show(scene))
  expect (show is not none) == model_is_possible(scene)
  expect show is not none or search.agenda.is_empty()
}

test "they're said to be in view from the start only if no way of facing would help" (seed: Int) {
  scene = Sketch.new(seed, 3, 3, max_errands: 0).scene
  is_in_view = model_starts(scene.first)
      .all(a => sight.sees(scene.plan, a.pose(), scene.second.start))
    or model_starts(scene.second).all(b => sight.sees(scene.plan, b.pose(), scene.first.start))

  if is_in_view {
    expect drafted(Scene { ..scene, meeting: none }) fails :seen_from_start
  } else {
    expect drafted(Scene { ..scene, meeting: none }) succeeds
  }
}
