// Finds the ticks that would have been sightings if one neighbor were running a little late.
import ./plan { Plan }
import ./pose { Pose }
import ./scene { Role }
import ./show { Show }
import ./sight

pub const max_delay = 3

// Near misses that are fewer ticks apart than this are one gag, and only the best is kept.
pub const spacing = 6

pub type Delay = Int where 1 <= it <= max_delay

// What saved them, and how much an audience likes that.
pub table Gag | appeal: Int {
  two_doors   | 420
  pillar      | 260
  door        | 220
  corner      | 200
  turned_head | 160
}

// Had `late` been `delay` ticks behind, `watcher` would have seen the other on `tick`, from
// `distance` steps away.
pub data NearMiss { tick: Int, late: Role, delay: Delay, watcher: Role, distance: Int, gag: Gag }

// A neighbor's pose now and on the ticks before, so that an index is a delay.
pub type Recent = [Pose; max_delay + 1]

// Before the first tick, everyone is waiting where they start.
pub fn recent_poses(poses: [Pose], tick: Int) -> Recent {
  claim every delay in 0..=max_delay { result[delay] == poses[max(tick - delay, 0)] }

  [poses[tick], poses[max(tick - 1, 0)], poses[max(tick - 2, 0)], poses[max(tick - 3, 0)]]
}

fn gag_of(plan: Plan, late: Recent, delay: Delay, on_time: Recent, is_late_watching: Bool) -> Gag {
  (watcher, target) = if is_late_watching { (late[0], on_time[0]) } else { (on_time[0], late[0]) }
  screen = sight.screen_between(plan, watcher.square, target.square) else return :turned_head

  has_closed = plan.tile(late[delay].square) == :door and late[0].square != late[delay].square
  has_opened = plan.tile(on_time[0].square) == :door and on_time[0].square != on_time[1].square
  if has_closed and has_opened and late[delay].square != on_time[0].square { return :two_doors }
  if has_closed or screen == :door { return :door }
  if screen == :pillar { :pillar } else { :corner }
}

fn miss_if_late(
  plan: Plan,
  tick: Int,
  late: Role,
  delay: Delay,
  own: Recent,
  other: Recent,
) -> NearMiss? {
  is_seen = sight.sees(plan, other[0], own[delay].square)
  if not is_seen and not sight.sees(plan, own[delay], other[0].square) { return none }

  NearMiss {
    tick,
    late,
    delay,
    watcher: if is_seen { late.other() } else { late },
    distance: own[delay].square.steps_to(other[0].square),
    gag: gag_of(plan, own, delay, other, is_late_watching: not is_seen),
  }
}

// The near miss with the least delay on this tick, if there is one.
pub fn closest_at(plan: Plan, tick: Int, first: Recent, second: Recent) -> NearMiss? {
  claim if result is some(miss) { miss.tick == tick }
  claim if result is some(miss) {
    one = first[if miss.late == :first { miss.delay } else { 0 }]
    other = second[if miss.late == :second { miss.delay } else { 0 }]
    if miss.watcher == :first {
      sight.sees(plan, one, other.square)
    } else {
      sight.sees(plan, other, one.square)
    }
  }

  for delay in 1..=max_delay {
    if miss_if_late(plan, tick, :first, delay, first, second) is some(miss) { return miss }
    if miss_if_late(plan, tick, :second, delay, second, first) is some(miss) { return miss }
  }

  none
}

// Narrow and close up is funnier.
fn NearMiss.worth(self) -> Int { @gag.appeal * 12 / (@delay * @delay * (10 + @distance)) }

data Counted { tick: Int, gag: Gag, worth: Int, credit: Int }

// The running score for a show's near misses. A gag earns less each time that it's repeated.
pub type Tally { pub readonly total: Int, uses: [Int; 5], latest: Counted? }

pub type Outcome = added | replaced_latest | dropped

pub fn Tally.new() -> Tally { Tally { total: 0, uses: [0; 5], latest: none } }

// Near misses have to come in order of their ticks.
pub fn Tally.add(edit self, miss: NearMiss) -> Outcome {
  var outcome = Outcome.added
  if @latest is some(latest) and miss.tick - latest.tick < spacing {
    if miss.worth() <= latest.worth { return :dropped }
    @total -= latest.credit
    @uses[Int(latest.gag)] -= 1
    outcome = :replaced_latest
  }

  credit = 2 * miss.worth() / (2 + @uses[Int(miss.gag)])
  @total += credit
  @uses[Int(miss.gag)] += 1
  @latest = Counted { tick: miss.tick, gag: miss.gag, worth: miss.worth(), credit }
  outcome
}

// Where a neighbor would have been on the near miss's tick, with its delay.
pub fn NearMiss.pose_if_late(self, show: Show, role: Role) -> Pose {
  show.pose(role, if role == @late { max(@tick - @delay, 0) } else { @tick })
}

// The show's near misses, in the order that they happen.
pub fn find_all(show: Show) -> List<NearMiss> {
  // Each one comes before the meeting, and is a sighting with its delay.
  claim every miss in result {
    0 <= miss.tick < show.unseen_ticks
      and sight.sees(
        show.scene.plan,
        miss.pose_if_late(show, miss.watcher),
        miss.pose_if_late(show, miss.watcher.other()).square,
      )
  }

  var misses = List<NearMiss>(), tally = Tally.new()
  for tick in 0..show.unseen_ticks {
    (first, second) = (recent_poses(show.first.poses, tick), recent_poses(show.second.poses, tick))
    miss = closest_at(show.scene.plan, tick, first, second) else continue
    match tally.add(miss) {
      :added => misses.push(miss)
      :replaced_latest => misses[misses.size - 1] = miss
      :dropped => {}
    }
  }

  misses
}

// The narrowest first, and among those the nearest.
pub fn closest_first(misses: [NearMiss]) -> List<NearMiss> {
  claim is_permutation(result, misses)

  misses.sorted_by(miss => (miss.delay, miss.distance))
}
