// One neighbor's choices on each tick, and how much is left to do, as if nobody else were there.
import ./plan { Plan, Square }
import ./pose { Facing, Facings, Pose, any_facing }
import ./scene { Neighbor, Role, Scene }
import ./show { Part, Show, walks }

// A neighbor's square, the number of errands finished, and the ticks spent so far on the next one.
pub data Spot { square: Square, errands_done: Int, ticks_worked: Int }

// Whether the tick that led from this spot to `next` was spent on an errand.
pub fn Spot.works_toward(self, next: Spot) -> Bool {
  next.ticks_worked > 0 or next.errands_done > @errands_done
}

// Where both neighbors have got to.
pub data Spots { first: Spot, second: Spot }

pub fn Spots.of(self, role: Role) -> Spot {
  if role == :first { @first } else { @second }
}

// One tick of a neighbor's route.
pub data Step { spot: Spot, facing: Facing }

pub fn Step.pose(self) -> Pose { Pose { square: @spot.square, facing: @facing } }

pub fn to_part(route: [Step]) -> Part {
  var errand_starts = List<Int>()
  for tick in 1..route.size {
    before = route[tick - 1].spot
    if before.ticks_worked == 0 and before.works_toward(route[tick].spot) {
      errand_starts.push(tick)
    }
  }

  Part { poses: route.map(step => step.pose()), errand_starts }
}

// The walk to an errand or the meeting. `ticks_after` is the least that's left on arrival.
type Leg { distances: List<Int?>, ticks_after: Int }

pub type Itinerary { plan: Plan, neighbor: Neighbor, legs: List<Leg> }

// Walls or pillars shut a neighbor off from somewhere that they have to go.
pub data Unreachable { name: Text, goal: Text }

// Follows a walk back from `tick` to its start.
proof fn retrace(plan: Plan, distances: [Int?], poses: [Pose], tick: Int) {
  require plan.is_closed(distances) and walks(plan, poses)
  require 0 <= tick < poses.size and plan.has_distance(distances, poses[tick].square)
  claim plan.has_distance(distances, poses[0].square)

  if tick > 0 { retrace(plan, distances, poses, tick - 1) }
}

// The places of a neighbor's errands, and then of any meeting.
spec fn goal_of(scene: Scene, role: Role, leg: Int) -> Square? {
  if scene.neighbor(role).errands.get(leg) is some(errand) { errand.square } else { scene.meeting }
}

proof fn show_reaches_goal(show: Show, role: Role, leg: Int, goal: Square, distances: [Int?]) {
  plan = show.scene.plan

  require goal_of(show.scene, role, leg) == goal
  require if plan.tile(goal) != :outside {
    plan.has_distance(distances, goal) and plan.is_closed(distances)
  }

  claim plan.has_distance(distances, show.scene.neighbor(role).start)

  part = show.part(role)
  tick = part.errand_starts.get(leg) else show.unseen_ticks
  prove plan.tile(goal) != :outside
  retrace(plan, distances, part.poses, tick)
}

pub fn Itinerary.new(scene: Scene, role: Role) -> Itinerary {
  // Nobody is said to be shut off in a scene that can be played.
  claim if fails {
    every show: Show { not identical(show.scene, scene) }
  }

  neighbor = scene.neighbor(role)
  var goals = neighbor.errands.map(errand => (errand.square, "'{errand.what}'"))
  if scene.meeting is some(place) { goals.push((place, "the meeting")) }

  var itinerary = Itinerary { plan: scene.plan, neighbor, legs: [] }
  for leg, (square, goal) in goals {
    distances = scene.plan.distances_to(square)
    if distances[scene.plan.index(neighbor.start)] is none {
      prove every show: Show { not identical(show.scene, scene) } by {
        if identical(show.scene, scene) { show_reaches_goal(show, role, leg, square, distances) }
      }

      fail Unreachable { name: neighbor.name, goal }
    }

    itinerary.legs.push(Leg { distances, ticks_after: 0 })
  }

  for i, errand in reverse neighbor.errands {
    finished = Spot { square: errand.square, errands_done: i + 1, ticks_worked: 0 }
    itinerary.legs[i].ticks_after = Int(errand.ticks) + itinerary.ticks_left(finished)
  }

  itinerary
}

// An itinerary for each neighbor, by role.
pub fn for_both(scene: Scene) -> [Itinerary; 2] {
  claim if fails {
    every show: Show { not identical(show.scene, scene) }
  }

  [Itinerary.new(scene, :first), Itinerary.new(scene, :second)]
}

pub fn Itinerary.start(self) -> Spot {
  Spot { square: @neighbor.start, errands_done: 0, ticks_worked: 0 }
}

pub fn Itinerary.start_facings(self) -> Facings { Facings.allowed_by(@neighbor.facing) }

pub fn Itinerary.is_done(self, spot: Spot) -> Bool { spot.errands_done == @neighbor.errands.size }

// The fewest ticks in which the neighbor could finish the errands, and be a tick from any meeting.
pub fn Itinerary.ticks_left(self, spot: Spot) -> Int {
  leg = @legs.get(spot.errands_done) else return 0
  distance = leg.distances[@plan.index(spot.square)] else panic("every goal can be reached")

  // The meeting's own tick is one step, and it may end beside the place.
  if @is_done(spot) { max(distance - 2, 0) } else { distance + leg.ticks_after - spot.ticks_worked }
}

// The same, from just before the first tick of this errand.
pub fn Itinerary.ticks_from_errand(self, index: Int) -> Int { @legs[index].ticks_after }

// Visits each spot that can follow this one, with the ways that the neighbor may face on it.
pub fn Itinerary.each_move(self, spot: Spot, visit: fn(Spot, Facings)) {
  if @neighbor.errands.get(spot.errands_done) is some(errand) and errand.square == spot.square {
    next = if spot.ticks_worked + 1 == errand.ticks {
      Spot { ..spot, errands_done: spot.errands_done + 1, ticks_worked: 0 }
    } else {
      Spot { ..spot, ticks_worked: spot.ticks_worked + 1 }
    }

    visit(next, Facings.allowed_by(errand.facing))
    if spot.ticks_worked > 0 { return }
  }

  visit(spot, any_facing)
  for square in spot.square.around() {
    if @plan.tile(square).is_walkable {
      visit(Spot { ..spot, square }, Facings.such_that(f => f.allows_walk(spot.square, square)))
    }
  }
}
