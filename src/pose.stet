// Where a neighbor stands and looks, and how that can change in one tick.
import ./plan { Plan, Square }

// These are in clockwise order.
pub table Facing | dx: Int | dy: Int {
  north          | 0       | -1
  northeast      | 1       | -1
  east           | 1       | 0
  southeast      | 1       | 1
  south          | 0       | 1
  southwest      | -1      | 1
  west           | -1      | 0
  northwest      | -1      | -1
}

// The shortest turn to `other`, in eighths of a circle. Clockwise is positive.
pub fn Facing.turn_to(self, other: Facing) -> Int {
  claim -3 <= result <= 4

  (Int(other) - Int(self) + 3).floor_mod(8) - 3
}

// A head turns at most a quarter circle in a tick.
pub fn Facing.can_turn_to(self, other: Facing) -> Bool { @turn_to(other).abs() <= 2 }

// A walker may look ahead or to either side, but doesn't walk backward.
pub fn Facing.allows_walk(self, from: Square, to: Square) -> Bool {
  @dx * (to.x - from.x) + @dy * (to.y - from.y) >= 0
}

pub data Pose { square: Square, facing: Facing }

pub fn Pose.can_become(self, next: Pose, plan: Plan) -> Bool {
  @square.steps_to(next.square) <= 1
    and plan.tile(next.square).is_walkable
    and @facing.can_turn_to(next.facing)
    and next.facing.allows_walk(@square, next.square)
}
