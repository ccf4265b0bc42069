// What the cartoonist asks for: a plan, two neighbors with their errands, and perhaps a meeting.
import ./plan { Plan, Square }
import ./pose { Facing }

pub type Role = first | second

pub fn Role.other(self) -> Role {
  if self == :first { :second } else { :first }
}

pub type Ticks = i32 where it >= 1

pub type Timing =
  | after(within: Ticks?)  // It begins later than the other's last tick, by at most `within`.
  | during                 // Each of its ticks is one of the other's.

// Times an errand by one of the other neighbor's. `named` is an index in their errands.
pub data Cue { timing: Timing, named: Size, line_number: Int }

// With no `facing`, here and in Neighbor, the choreographer may choose.
pub data Errand { what: Text, square: Square, ticks: Ticks, facing: Facing?, cue: Cue? = none }

pub data Neighbor { name: Text, start: Square, facing: Facing?, errands: List<Errand> }

pub data Scene { title: Text, plan: Plan, first: Neighbor, second: Neighbor, meeting: Square? }

pub fn Scene.neighbor(self, role: Role) -> read Neighbor {
  if role == :first { @first } else { @second }
}
