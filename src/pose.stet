// Where a neighbor stands and looks, and how that can change in one tick.
import ./plan { Plan, Square }

// These are in clockwise order.
pub table Facing | dx: Int | dy: Int {
  north          | 0       | -1
  northeast      | 1       | -1
  east           | 1       | 0
  southeast      | 1       | 1
  south          | 0       | 1
  southwest      | -1      | 1
  west           | -1      | 0
  northwest      | -1      | -1
}

// The shortest turn to `other`, in eighths of a circle. Clockwise is positive.
pub fn Facing.turn_to(self, other: Facing) -> Int {
  claim -3 <= result <= 4

  (Int(other) - Int(self) + 3).floor_mod(8) - 3
}

// A neighbor's own left or right.
pub type Side = left | right

// The facing that's 90 degrees to that side.
pub fn Facing.turned(self, side: Side) -> Facing {
  // South is down the page, and has east on its left.
  claim (result.dx, result.dy) == if side == :left { (@dy, -@dx) } else { (-@dy, @dx) }

  Facing.all[(Int(self) + if side == :left { 6 } else { 2 }) % 8]
}

// A head turns at most a quarter circle in a tick.
pub fn Facing.can_turn_to(self, other: Facing) -> Bool { @turn_to(other).abs() <= 2 }

// A walker may look ahead or to either side, but doesn't walk backward.
pub fn Facing.allows_walk(self, from: Square, to: Square) -> Bool {
  @dx * (to.x - from.x) + @dy * (to.y - from.y) >= 0
}

pub data Pose { square: Square, facing: Facing }

pub fn Pose.can_become(self, next: Pose, plan: Plan) -> Bool {
  @square.steps_to(next.square) <= 1
    and plan.tile(next.square).is_walkable
    and @facing.can_turn_to(next.facing)
    and next.facing.allows_walk(@square, next.square)
}

// A set of facings, so that a search can deal with all eight at once.
pub data Facings { bits: u8 }

pub const any_facing = Facings { bits: 0xFF }

pub fn Facings.such_that(is_included: fn(Facing) -> Bool) -> Facings {
  var bits: u8 = 0
  for facing in Facing.all {
    if is_included(facing) { bits |= u8(1) << Int(facing) }
  }

  Facings { bits }
}

// Just the facing that's required, or all of them if none is.
pub fn Facings.allowed_by(required: Facing?) -> Facings {
  if required is some(facing) { Facings { bits: u8(1) << Int(facing) } } else { any_facing }
}

pub fn Facings.has(self, facing: Facing) -> Bool { ((@bits >> Int(facing)) & 1) == 1 }

pub fn Facings.is_empty(self) -> Bool { @bits == 0 }

pub fn Facings.within(self, other: Facings) -> Facings { Facings { bits: @bits & other.bits } }

pub fn Facings.list(self) -> List<Facing> { Facing.all.filter(facing => @has(facing)) }

// Every facing that one of these can turn to in a tick.
pub fn Facings.after_turn(self) -> Facings {
  clockwise = @bits.rotate_left(1) | @bits.rotate_left(2)
  Facings { bits: @bits | clockwise | clockwise.rotate_right(3) }
}

// A set of pairs of facings, one for each neighbor. It's a grid of 8 by 8 bits, with a byte for
// each facing of the first neighbor. That byte is the Facings of the second that are paired with
// it.
pub type FacingPairs { bits: u64 }

// Each of `first` with each of `second`.
pub fn FacingPairs.new(first: Facings, second: Facings) -> FacingPairs {
  var bits: u64 = 0
  for facing in Facing.all {
    if first.has(facing) { bits |= u64(second.bits) << (8 * Int(facing)) }
  }

  FacingPairs { bits }
}

pub fn FacingPairs.empty() -> FacingPairs { FacingPairs { bits: 0 } }

// Says whether any of the pairs is new.
pub fn FacingPairs.add(edit self, pairs: FacingPairs) -> Bool {
  is_new = not pairs.without(self).is_empty()
  @bits |= pairs.bits
  is_new
}

pub fn FacingPairs.is_empty(self) -> Bool { @bits == 0 }

pub fn FacingPairs.overlaps(self, other: FacingPairs) -> Bool { (@bits & other.bits) != 0 }

pub fn FacingPairs.without(self, other: FacingPairs) -> FacingPairs {
  FacingPairs { bits: @bits & ~other.bits }
}
