// What each neighbor appears to be doing on each tick. This is where waits get their disguise.
import ./pose { Side }
import ./scene { Role }
import ./show { Show }

pub type Activity =
  | starting
  | walking
  | errand(Int)  // an index in the neighbor's errands
  | turning
  | tying_shoelace
  | looking(Side)  // up from a shoelace
  | finished
  | meeting

// An about-face takes two ticks. Anyone who stands still for longer is waiting.
const longest_turn = 2

// What the neighbor is doing, or none if they're only standing there.
fn real_activity(show: Show, role: Role, tick: Int) -> Activity? {
  if tick == 0 { return :starting }
  if tick == show.unseen_ticks { return :meeting }
  if show.pose(role, tick).square != show.pose(role, tick - 1).square { return :walking }

  for index, start in show.part(role).errand_starts {
    if 0 <= tick - start < show.scene.neighbor(role).errands[index].ticks { return :errand(index) }
  }

  none
}

// The excuse for standing still from tick `start` up to `end`.
fn disguise(show: Show, role: Role, start: Int, end: Int) -> Activity {
  keeps_turning = every tick in start..end {
    show.pose(role, tick).facing != show.pose(role, tick - 1).facing
  }

  if keeps_turning and end - start <= longest_turn { :turning } else { :tying_shoelace }
}

// One for each tick.
pub fn activities(show: Show, role: Role) -> List<Activity> {
  claim result.size == show.ticks()

  var found = List<Activity>()
  for tick in 0..show.ticks() {
    activity = real_activity(show, role, tick) else continue
    if found.size < tick { found.grow_to(tick, disguise(show, role, found.size, tick)) }
    found.push(activity)
  }

  found.grow_to(show.ticks(), :finished)
  for tick, side in show.part(role).looks { found[tick] = :looking(side) }
  found
}
