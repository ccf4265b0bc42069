// A finished choreography. The searches only propose one, and `Show.new` is the only way to make it
// a Show, which is what all the output is made from.
import ./plan { Plan, Square }
import ./pose { Facing, Pose, Side }
import ./scene { Errand, Neighbor, Role, Scene }
import ./sight

// What one neighbor does: a pose for each tick, and the first tick of each errand. `looks` has the
// ticks on which they look up from a shoelace, and the poses for those already face that way.
pub data Part { poses: List<Pose>, errand_starts: List<Int>, looks: Map<Int, Side> = Map() }

pub type Breach =
  | unequal_lengths
  | wrong_start
  | bad_step
  | errand_undone
  | cue_missed
  | seen
  | collision
  | no_meeting

spec fn starts_as_written(neighbor: Neighbor, pose: Pose) -> Bool {
  pose.square == neighbor.start and (neighbor.facing is none or neighbor.facing == pose.facing)
}

// Each pose is on a floor or a door, and at most one step from the one before.
pub spec fn walks(plan: Plan, poses: [Pose]) -> Bool {
  (every tick in 0..poses.size { plan.tile(poses[tick].square) is :floor | :door })
    and every tick in 1..poses.size {
      (poses[tick].square.x - poses[tick - 1].square.x).abs()
          + (poses[tick].square.y - poses[tick - 1].square.y).abs()
        <= 1
    }
}

// Whether the direction (dx, dy) is at most 90 degrees from the nose.
spec fn is_not_behind(facing: Facing, dx: Int, dy: Int) -> Bool {
  facing.dx * dx + facing.dy * dy >= 0
}

// The head turns by at most 90 degrees, and any step isn't backward.
spec fn is_natural(from: Pose, to: Pose) -> Bool {
  is_not_behind(to.facing, from.facing.dx, from.facing.dy)
    and is_not_behind(to.facing, to.square.x - from.square.x, to.square.y - from.square.y)
}

spec fn moves_naturally(poses: [Pose]) -> Bool {
  every tick in 1..poses.size { is_natural(poses[tick - 1], poses[tick]) }
}

// Their squares share a side, and each nose points straight at the other.
spec fn are_face_to_face(one: Pose, other: Pose) -> Bool {
  (dx, dy) = (other.square.x - one.square.x, other.square.y - one.square.y)
  dx.abs() + dy.abs() == 1
    and (one.facing.dx == dx and one.facing.dy == dy)
    and (other.facing.dx == -dx and other.facing.dy == -dy)
}

// Each errand has its full time at its place, after the one before it and before tick `end`.
spec fn runs_errands(errands: [Errand], part: Part, end: Int) -> Bool {
  part.errand_starts.size == errands.size
    and end <= part.poses.size
    and (every i in 0..errands.size { is_done(errands[i], part.poses, part.errand_starts[i], end) })
    and every i in 1..errands.size {
      part.errand_starts[i - 1] + errands[i - 1].ticks <= part.errand_starts[i]
    }
}

// The neighbor is already there on the tick before it starts.
spec fn is_done(errand: Errand, poses: [Pose], start: Int, end: Int) -> Bool {
  1 <= start
    and start + errand.ticks <= end <= poses.size
    and poses[start - 1].square == errand.square
    and every tick in start..start + errand.ticks {
      poses[tick].square == errand.square
        and (errand.facing is none or errand.facing == poses[tick].facing)
    }
}

// An errand that begins on `start` keeps any cue that it has, given the other neighbor's errands
// and their first ticks.
pub spec fn keeps_cue(errand: Errand, start: Int, others: [Errand], other_starts: [Int]) -> Bool {
  cue = errand.cue else return true
  named = others.get(cue.named) else return false
  named_first = other_starts.get(cue.named) else return false
  named_last = named_first + named.ticks - 1
  match cue.timing {
    :after(none) => start > named_last
    :after(some(limit)) => 1 <= start - named_last <= limit
    :during => named_first <= start and start + errand.ticks - 1 <= named_last
  }
}

pub spec fn keeps_cues(
  errands: [Errand],
  starts: [Int],
  others: [Errand],
  other_starts: [Int],
) -> Bool {
  starts.size == errands.size
    and every i in 0..errands.size { keeps_cue(errands[i], starts[i], others, other_starts) }
}

pub type Show {
  pub readonly scene: Scene,
  pub readonly first: Part,
  pub readonly second: Part,
  // The number of ticks before the meeting, or all of them if there's none.
  pub readonly unseen_ticks: Size,
}
  claim @first.poses.size == @second.poses.size and @unseen_ticks >= 1
  claim @first.poses.size == @unseen_ticks + if @scene.meeting is none { 0 } else { 1 }
  claim starts_as_written(@scene.first, @first.poses[0])
  claim starts_as_written(@scene.second, @second.poses[0])
  claim walks(@scene.plan, @first.poses) and walks(@scene.plan, @second.poses)
  claim moves_naturally(@first.poses) and moves_naturally(@second.poses)
  claim runs_errands(@scene.first.errands, @first, @unseen_ticks)
  claim runs_errands(@scene.second.errands, @second, @unseen_ticks)
  claim keeps_cues(
    @scene.first.errands, @first.errand_starts, @scene.second.errands, @second.errand_starts,
  )
  claim keeps_cues(
    @scene.second.errands, @second.errand_starts, @scene.first.errands, @first.errand_starts,
  )

  // Neither sees the other before the meeting.
  claim every tick in 0..@unseen_ticks {
    not sight.sees(@scene.plan, @first.poses[tick], @second.poses[tick].square)
      and not sight.sees(@scene.plan, @second.poses[tick], @first.poses[tick].square)
  }

  // Whatever sight is taken to mean, they never share a square or pass through each other.
  claim every tick in 0..@first.poses.size {
    @first.poses[tick].square != @second.poses[tick].square
  }
  claim every tick in 1..@first.poses.size {
    @first.poses[tick].square != @second.poses[tick - 1].square
      or @second.poses[tick].square != @first.poses[tick - 1].square
  }

  // At the meeting, one of them is on its place, they're face to face, and each sees the other.
  claim if @scene.meeting is some(place) {
    (@first.poses[@unseen_ticks].square == place or @second.poses[@unseen_ticks].square == place)
      and are_face_to_face(@first.poses[@unseen_ticks], @second.poses[@unseen_ticks])
      and sight.sees(@scene.plan, @first.poses[@unseen_ticks], @second.poses[@unseen_ticks].square)
      and sight.sees(@scene.plan, @second.poses[@unseen_ticks], @first.poses[@unseen_ticks].square)
  }

pub fn Show.new(take scene: Scene, take first: Part, take second: Part) -> Show {
  claim if succeeds { identical(result.scene, old scene) }
  claim if succeeds { result.first == old first and result.second == old second }

  unseen_ticks = first.poses.size - if scene.meeting is none { 0 } else { 1 }
  if unseen_ticks < 1 or second.poses.size != first.poses.size { fail Breach.unequal_lengths }

  check_walk(scene.plan, scene.first, first.poses)
  check_walk(scene.plan, scene.second, second.poses)
  check_errands(scene.first.errands, first, unseen_ticks)
  check_errands(scene.second.errands, second, unseen_ticks)
  check_cues(scene.first.errands, first.errand_starts, scene.second.errands, second.errand_starts)
  check_cues(scene.second.errands, second.errand_starts, scene.first.errands, first.errand_starts)
  for tick in 0..unseen_ticks {
    if sight.is_sighting(scene.plan, first.poses[tick], second.poses[tick]) { fail Breach.seen }
  }

  for tick in 1..first.poses.size {
    (a, b) = (first.poses, second.poses)
    if trade_places(a[tick - 1].square, a[tick].square, b[tick - 1].square, b[tick].square) {
      fail Breach.collision
    }
  }

  if scene.meeting is some(place) {
    check_meeting(scene.plan, place, first.poses[unseen_ticks], second.poses[unseen_ticks])
  }

  Show { scene, first, second, unseen_ticks }
}

pub fn trade_places(from: Square, to: Square, other_from: Square, other_to: Square) -> Bool {
  to == other_from and other_to == from
}

// They have to be nose to nose, with one of them on `place`.
fn check_meeting(plan: Plan, place: Square, one: Pose, other: Pose) {
  claim if succeeds { are_face_to_face(one, other) }

  is_meeting = (one.square == place or other.square == place)
    and one.square.steps_to(other.square) == 1
    and one.square.moved(one.facing.dx, one.facing.dy) == other.square
    and other.square.moved(other.facing.dx, other.facing.dy) == one.square
    and sight.sees(plan, one, other.square)
    and sight.sees(plan, other, one.square)

  if not is_meeting { fail Breach.no_meeting }
}

fn check_walk(plan: Plan, neighbor: Neighbor, poses: [Pose]) {
  require poses.size >= 1
  claim if succeeds { starts_as_written(neighbor, poses[0]) }
  claim if succeeds { walks(plan, poses) and moves_naturally(poses) }

  if poses[0].square != neighbor.start
      or not plan.tile(neighbor.start).is_walkable
      or (neighbor.facing is some(facing) and facing != poses[0].facing) {
    fail Breach.wrong_start
  }

  for tick in 1..poses.size {
    if not poses[tick - 1].can_become(poses[tick], plan) { fail Breach.bad_step }
  }
}

fn check_errands(errands: [Errand], part: Part, end: Size) {
  require end <= part.poses.size
  claim if succeeds { runs_errands(errands, part, end) }

  starts = part.errand_starts
  if starts.size != errands.size { fail Breach.errand_undone }
  for i, errand in errands {
    check_errand(errand, part.poses, starts[i], end)
    if i > 0 and starts[i] < starts[i - 1] + errands[i - 1].ticks { fail Breach.errand_undone }
  }
}

fn check_errand(errand: Errand, poses: [Pose], start: Int, end: Size) {
  require end <= poses.size
  claim if succeeds { is_done(errand, poses, start, end) }

  // The tick on which a neighbor arrives isn't part of the errand.
  if start < 1 or start > end - errand.ticks or poses[start - 1].square != errand.square {
    fail Breach.errand_undone
  }

  for tick in start..start + errand.ticks {
    if poses[tick].square != errand.square
        or (errand.facing is some(facing) and facing != poses[tick].facing) {
      fail Breach.errand_undone
    }
  }
}

fn check_cues(errands: [Errand], starts: [Int], others: [Errand], other_starts: [Int]) {
  require starts.size == errands.size and other_starts.size == others.size
  claim if succeeds { keeps_cues(errands, starts, others, other_starts) }

  for i, errand in errands {
    cue = errand.cue else continue
    named = others.get(cue.named) else fail Breach.cue_missed
    since_start = starts[i] - other_starts[cue.named]
    is_kept = match cue.timing {
      :after(none) => since_start >= named.ticks
      :after(some(limit)) => 0 <= since_start - named.ticks < limit
      :during => 0 <= since_start <= named.ticks - errand.ticks
    }

    if not is_kept { fail Breach.cue_missed }
  }
}

pub fn Show.part(self, role: Role) -> read Part {
  if role == :first { @first } else { @second }
}

pub fn Show.pose(self, role: Role, tick: Int) -> Pose { @part(role).poses[tick] }

pub fn Show.ticks(self) -> Size { @first.poses.size }
