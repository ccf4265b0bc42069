// Has a waiting neighbor look about. The looks are added once the search is over, so that they
// can't change where anyone goes.
import ./activity { Activity }
import ./pose { Pose, Side }
import ./scene { Role }
import ./show { Part, Show }
import ./sight

const ticks_per_look = 4

// The squares and the errands' ticks are all the same.
spec fn keeps_to(before: Part, after: Part) -> Bool {
  after.errand_starts == before.errand_starts
    and after.poses.size == before.poses.size
    and every tick in 0..before.poses.size { after.poses[tick].square == before.poses[tick].square }
}

// A facing differs only on the tick of a look, and then by 90 degrees to the look's side.
spec fn turns_only_to_look(before: Part, after: Part) -> Bool {
  after.poses.size == before.poses.size and every tick in 0..before.poses.size {
    ahead = before.poses[tick].facing
    after.poses[tick].facing
      == if after.looks.get(tick) is some(side) { ahead.turned(side) } else { ahead }
  }
}

// Which tick of a wait this is, counting from 1. It's 0 outside a wait.
spec fn count_on(doings: [Activity], poses: [Pose], tick: Int) -> Int {
  claim result >= 0

  if tick < 0 or doings.get(tick) != :tying_shoelace { return 0 }
  if poses.get(tick)?.facing != poses.get(tick - 1)?.facing { return 1 }
  count_on(doings, poses, tick - 1) + 1
}

// Left on a wait's 4th tick, right on its 8th and so on, but never on its last.
spec fn look_due(doings: [Activity], poses: [Pose], tick: Int) -> Side? {
  count = count_on(doings, poses, tick)
  if count == 0 or count_on(doings, poses, tick + 1) != count + 1 { return none }
  if count % 8 == 4 { :left } else if count % 8 == 0 { :right } else { none }
}

// On each tick before `end`, `part` has just the look that's due, unless that would see the other.
spec fn looks_when_due(show: Show, role: Role, doings: [Activity], part: Part, end: Int) -> Bool {
  require end <= show.ticks()

  every tick in 0..end {
    own = show.pose(role, tick)
    if look_due(doings, show.part(role).poses, tick) is some(side)
        and not sight.sees(
          show.scene.plan,
          Pose { ..own, facing: own.facing.turned(side) },
          show.pose(role.other(), tick).square,
        ) {
      part.looks.get(tick) == side
    } else {
      not part.looks.has(tick)
    }
  }
}

// Whether `tick` is part of the same wait as the tick before it.
fn is_same_wait(doings: [Activity], poses: [Pose], tick: Int) -> Bool {
  doings[tick - 1] == :tying_shoelace
    and doings[tick] == :tying_shoelace
    and poses[tick].facing == poses[tick - 1].facing
}

fn part_with_looks(show: Show, role: Role) -> Part {
  claim keeps_to(show.part(role), result) and turns_only_to_look(show.part(role), result)
  claim looks_when_due(show, role, activity.activities(show, role), result, show.ticks())

  (doings, poses) = (activity.activities(show, role), show.part(role).poses)
  var part = Part { poses, errand_starts: show.part(role).errand_starts }, waited = 1
  for tick in 1..show.ticks() - 1 {
    invariant waited == max(count_on(doings, poses, tick - 1), 1)
    invariant looks_when_due(show, role, doings, part, tick)
    invariant every later, _ in part.looks { later < tick }

    waited = if is_same_wait(doings, poses, tick) { waited + 1 } else { 1 }
    if waited % ticks_per_look != 0 or not is_same_wait(doings, poses, tick + 1) { continue }

    side: Side = if waited / ticks_per_look % 2 == 1 { :left } else { :right }
    look = Pose { ..poses[tick], facing: poses[tick].facing.turned(side) }

    // No look is worth giving the game away.
    if sight.sees(show.scene.plan, look, show.pose(role.other(), tick).square) { continue }
    part.poses[tick] = look
    part.looks[tick] = side
  }

  part
}

// The same show with its looks in it, which is checked like any other.
pub fn with_looks(show: Show) -> Show {
  claim identical(result.scene, show.scene)
  claim keeps_to(show.first, result.first) and keeps_to(show.second, result.second)
  claim turns_only_to_look(show.first, result.first)
  claim turns_only_to_look(show.second, result.second)
  claim looks_when_due(show, :first, activity.activities(show, :first), result.first, show.ticks())
  claim looks_when_due(
    show,
    :second,
    activity.activities(show, :second),
    result.second,
    show.ticks(),
  )

  (first, second) = (part_with_looks(show, :first), part_with_looks(show, :second))
  Show.new(copy show.scene, first, second) catch breach { panic("a look broke a rule: {breach}") }
}
