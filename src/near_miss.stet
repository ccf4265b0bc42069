// Finds the ticks that would have been sightings if one neighbor were running a little late.
import ./plan { Plan, Square }
import ./pose { Pose }
import ./scene { Role }
import ./show { Show }
import ./sight

pub const max_delay = 3

// Near misses that are fewer ticks apart than this are one gag, and only the best is kept.
pub const spacing = 6

pub type Delay = Int where 1 <= it <= max_delay

// What saved them, and how much an audience likes that. A `door` shuts in the nick of time, and a
// `shut_door` is merely in the way.
pub table Gag | appeal: Int {
  two_doors   | 420
  pillar      | 260
  door        | 220
  shut_door   | 200
  corner      | 200
  turned_head | 160
}

// Had `late` been `delay` ticks behind, `watcher` would have seen the other on `tick`, from
// `distance` steps away.
pub data NearMiss { tick: Int, late: Role, delay: Delay, watcher: Role, distance: Int, gag: Gag }

// They would have been on the same square. The watcher is then the one who's on time.
pub fn NearMiss.is_bump(self) -> Bool { @distance == 0 }

// A neighbor who's `delay` ticks late waits that long at the start, and then plays the same part.
spec fn delayed(poses: [Pose], tick: Int, delay: Int) -> Pose {
  require 0 <= tick < poses.size and delay >= 0

  if tick < delay { poses[0] } else { poses[tick - delay] }
}

spec fn are_unseen(plan: Plan, first: Pose, second: Pose) -> Bool {
  opaque
  not sight.sees(plan, first, second.square) and not sight.sees(plan, second, first.square)
}

// With these poses, the near miss's watcher sees the other, from its distance.
spec fn describes_sighting(plan: Plan, miss: NearMiss, first: Pose, second: Pose) -> Bool {
  (watcher, target) = if miss.watcher == :first { (first, second) } else { (second, first) }
  sight.sees(plan, watcher, target.square)
    and miss.distance
      == (first.square.x - second.square.x).abs() + (first.square.y - second.square.y).abs()
}

// Nobody would be seen on `tick`, whichever of them was `delay` ticks late.
spec fn can_spare(show: Show, tick: Int, delay: Int) -> Bool {
  require 0 <= tick < show.unseen_ticks and delay >= 0

  (first, second) = (show.first.poses, show.second.poses)
  are_unseen(show.scene.plan, delayed(first, tick, delay), second[tick])
    and are_unseen(show.scene.plan, first[tick], delayed(second, tick, delay))
}

// `square` is a doorway with neither of them in it.
spec fn is_shut(plan: Plan, square: Square, first: Pose, second: Pose) -> Bool {
  plan.tile(square) == :door and first.square != square and second.square != square
}

// If the gag is that a door shuts, one has: the late neighbor would still have been in it.
spec fn has_its_door(plan: Plan, gag: Gag, ghost: Pose, first: Pose, second: Pose) -> Bool {
  gag is not :door | :two_doors or is_shut(plan, ghost.square, first, second)
}

// It comes before any meeting, it's the sighting that it says with its delay, no shorter delay of
// either neighbor would be a sighting on its tick, and its gag has the door that it needs.
pub spec fn is_true_of(show: Show, miss: NearMiss) -> Bool {
  0 <= miss.tick < show.unseen_ticks
    and describes_sighting(
      show.scene.plan,
      miss,
      delayed(show.first.poses, miss.tick, if miss.late == :first { miss.delay } else { 0 }),
      delayed(show.second.poses, miss.tick, if miss.late == :second { miss.delay } else { 0 }),
    )
    and has_its_door(
      show.scene.plan,
      miss.gag,
      delayed(show.part(miss.late).poses, miss.tick, miss.delay),
      show.first.poses[miss.tick],
      show.second.poses[miss.tick],
    )
    and every delay in 0..miss.delay { can_spare(show, miss.tick, delay) }
}

// A neighbor's pose now and on the ticks before, so that an index is a delay.
pub type Recent = [Pose; max_delay + 1]

// Before the first tick, everyone is waiting where they start.
pub fn recent_poses(poses: [Pose], tick: Int) -> Recent {
  claim every delay in 0..=max_delay { result[delay] == poses[max(tick - delay, 0)] }

  [poses[tick], poses[max(tick - 1, 0)], poses[max(tick - 2, 0)], poses[max(tick - 3, 0)]]
}

fn gag_of(plan: Plan, late: Recent, delay: Delay, on_time: Recent, is_late_watching: Bool) -> Gag {
  (watcher, target) = if is_late_watching { (late[0], on_time[0]) } else { (on_time[0], late[0]) }
  screen = sight.screen_between(plan, watcher.square, target.square) else return :turned_head

  left = late[delay].square
  has_closed = plan.tile(left) == :door and late[0].square != left and on_time[0].square != left
  has_opened = plan.tile(on_time[0].square) == :door and on_time[0].square != on_time[1].square
  if has_closed {
    return if has_opened { :two_doors } else { :door }
  }

  match screen {
    :door => :shut_door
    :pillar => :pillar
    else => :corner
  }
}

fn miss_if_late(
  plan: Plan,
  tick: Int,
  late: Role,
  delay: Delay,
  own: Recent,
  other: Recent,
) -> NearMiss? {
  is_seen = sight.sees(plan, other[0], own[delay].square)
  if not is_seen and not sight.sees(plan, own[delay], other[0].square) { return none }

  NearMiss {
    tick,
    late,
    delay,
    watcher: if is_seen { late.other() } else { late },
    distance: own[delay].square.steps_to(other[0].square),
    gag: gag_of(plan, own, delay, other, is_late_watching: not is_seen),
  }
}

// The near miss with the least delay on this tick, if there is one.
pub fn closest_at(plan: Plan, tick: Int, first: Recent, second: Recent) -> NearMiss? {
  claim if result is some(miss) { miss.tick == tick }
  claim if result is some(miss) {
    one = first[if miss.late == :first { miss.delay } else { 0 }]
    other = second[if miss.late == :second { miss.delay } else { 0 }]
    describes_sighting(plan, miss, one, other)
      and has_its_door(
        plan,
        miss.gag,
        if miss.late == :first { one } else { other },
        first[0],
        second[0],
      )
  }

  claim every delay in 1..=max_delay {
    if not (result is some(miss) and miss.delay <= delay) {
      are_unseen(plan, first[delay], second[0]) and are_unseen(plan, first[0], second[delay])
    }
  }

  for delay in 1..=max_delay {
    if miss_if_late(plan, tick, :first, delay, first, second) is some(miss) { return miss }
    if miss_if_late(plan, tick, :second, delay, second, first) is some(miss) { return miss }
  }

  none
}

// Narrow and close up is funnier.
fn NearMiss.worth(self) -> Int { @gag.appeal * 12 / (@delay * @delay * (10 + @distance)) }

data Counted { tick: Int, gag: Gag, worth: Int, credit: Int }

// The running score for a show's near misses. A gag earns less each time that it's repeated.
pub type Tally { pub readonly total: Int, uses: [Int; 6], latest: Counted? }

pub type Outcome = added | replaced_latest | dropped

pub fn Tally.new() -> Tally { Tally { total: 0, uses: [0; 6], latest: none } }

// Near misses have to come in order of their ticks.
pub fn Tally.add(edit self, miss: NearMiss) -> Outcome {
  var outcome = Outcome.added
  if @latest is some(latest) and miss.tick - latest.tick < spacing {
    if miss.worth() <= latest.worth { return :dropped }
    @total -= latest.credit
    @uses[Int(latest.gag)] -= 1
    outcome = :replaced_latest
  }

  credit = 2 * miss.worth() / (2 + @uses[Int(miss.gag)])
  @total += credit
  @uses[Int(miss.gag)] += 1
  @latest = Counted { tick: miss.tick, gag: miss.gag, worth: miss.worth(), credit }
  outcome
}

// Where a neighbor would have been on the near miss's tick, with its delay.
pub fn NearMiss.pose_if_late(self, show: Show, role: Role) -> Pose {
  show.pose(role, if role == @late { max(@tick - @delay, 0) } else { @tick })
}

fn miss_on(show: Show, tick: Int) -> NearMiss? {
  require 0 <= tick < show.unseen_ticks
  claim if result is some(miss) { miss.tick == tick and is_true_of(show, miss) }
  claim if result is none {
    every delay in 1..=max_delay { can_spare(show, tick, delay) }
  }

  (first, second) = (recent_poses(show.first.poses, tick), recent_poses(show.second.poses, tick))

  // With no delay, this is the Show's own claim.
  prove can_spare(show, tick, 0)
  closest_at(show.scene.plan, tick, first, second)
}

// The show's near misses, in the order that they happen.
pub fn find_all(show: Show) -> List<NearMiss> {
  claim every miss in result { is_true_of(show, miss) }

  // These two spell out the numbers in README.md, so that they judge the constants too.
  claim every i in 1..result.size { result[i - 1].tick + 6 <= result[i].tick }
  claim if result.is_empty() {
    every tick in 0..show.unseen_ticks {
      every delay in 1..=3 { can_spare(show, tick, delay) }
    }
  }

  var misses = List<NearMiss>(), tally = Tally.new()
  for tick in 0..show.unseen_ticks {
    invariant tally.latest?.tick == misses.last()?.tick
    invariant every miss in misses { miss.tick < tick }

    miss = miss_on(show, tick) else continue
    match tally.add(miss) {
      :added => misses.push(miss)
      :replaced_latest => misses[misses.size - 1] = miss
      :dropped => {}
    }
  }

  misses
}

// The narrowest first, and among those the nearest.
pub fn closest_first(misses: [NearMiss]) -> List<NearMiss> {
  claim is_permutation(result, misses)
  claim every i in 1..result.size {
    (above, below) = (result[i - 1], result[i])
    above.delay < below.delay or (above.delay == below.delay and above.distance <= below.distance)
  }

  misses.sorted_by(miss => (miss.delay, miss.distance))
}
