// The optional last tick, on which the two finally come nose to nose.
import ./plan { Plan, Square }
import ./pose { Facing, Pose }
import ./show

// Poses for the meeting at `place` that are one tick from these, if there are any.
pub fn poses_after(plan: Plan, place: Square, one: Pose, other: Pose) -> (Pose, Pose)? {
  for (facing, opposite) in [
    (Facing.east, Facing.west),
    (:west, :east),
    (:south, :north),
    (:north, :south),
  ] {
    host = Pose { square: place, facing }
    guest = Pose { square: place.moved(facing.dx, facing.dy), facing: opposite }
    for (one_next, other_next) in [(host, guest), (guest, host)] {
      if one.can_become(one_next, plan)
          and other.can_become(other_next, plan)
          and not show.trade_places(one.square, one_next.square, other.square, other_next.square) {
        return (one_next, other_next)
      }
    }
  }

  none
}
