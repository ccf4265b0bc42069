// Has a waiting neighbor look about. The looks are added once the search is over, so that they
// can't change where anyone goes.
import ./activity { Activity }
import ./pose { Pose, Side }
import ./scene { Role }
import ./show { Part, Show }
import ./sight

const ticks_per_look = 4

// Whether `tick` is part of the same wait as the tick before it.
fn is_same_wait(doings: [Activity], poses: [Pose], tick: Int) -> Bool {
  doings[tick - 1] == :tying_shoelace
    and doings[tick] == :tying_shoelace
    and poses[tick].facing == poses[tick - 1].facing
}

fn part_with_looks(show: Show, role: Role) -> Part {
  (doings, poses) = (activity.activities(show, role), show.part(role).poses)
  var part = copy show.part(role), waited = 1
  for tick in 1..show.ticks() - 1 {
    waited = if is_same_wait(doings, poses, tick) { waited + 1 } else { 1 }
    if waited % ticks_per_look != 0 or not is_same_wait(doings, poses, tick + 1) { continue }

    side: Side = if waited / ticks_per_look % 2 == 1 { :left } else { :right }
    look = Pose { ..poses[tick], facing: poses[tick].facing.turned(side) }

    // No look is worth giving the game away.
    if sight.sees(show.scene.plan, look, show.pose(role.other(), tick).square) { continue }
    part.poses[tick] = look
    part.looks[tick] = side
  }

  part
}

// The same show with its looks in it, which is checked like any other.
pub fn with_looks(show: Show) -> Show {
  (first, second) = (part_with_looks(show, :first), part_with_looks(show, :second))
  Show.new(copy show.scene, first, second) catch breach { panic("a look broke a rule: {breach}") }
}
