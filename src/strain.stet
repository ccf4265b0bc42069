// How unnatural a route looks. It's in the same units as a near miss's worth, so these numbers say
// how far a neighbor will go out of their way for a gag.
import ./itinerary { Itinerary, Step }
import ./scene { Scene }

pub const per_step = 10
pub const per_tick_of_show = 3
const per_tick_of_waiting = 5
const for_stopping = 10
const for_blocking_a_door = 15
const for_doubling_back = 25
const for_wandering_off = 40
const per_eighth_turned = 2
const for_a_glance = 3
const for_walking_sideways = 8

fn of_walk(before: Step, from: Step, to: Step) -> Int {
  (dx, dy) = (to.spot.square.x - from.spot.square.x, to.spot.square.y - from.spot.square.y)
  gaze = if (to.facing.dx, to.facing.dy) == (dx, dy) {
    0
  } else if to.facing.dx * dx + to.facing.dy * dy > 0 {
    for_a_glance
  } else {
    for_walking_sideways
  }

  per_step + gaze + if to.spot.square == before.spot.square { for_doubling_back } else { 0 }
}

// The strain of the tick that leads from `from` to `to`, where `before` came just before those.
pub fn of_tick(scene: Scene, itinerary: Itinerary, before: Step, from: Step, to: Step) -> Int {
  var strain = per_eighth_turned * from.facing.turn_to(to.facing).abs()
  if from.spot.works_toward(to.spot) { return strain }

  is_done = itinerary.is_done(from.spot)
  if to.spot.square != from.spot.square {
    if is_done and scene.meeting is none { strain += for_wandering_off }
    return strain + of_walk(before, from, to)
  }

  if scene.plan.tile(to.spot.square) == :door { strain += for_blocking_a_door }
  if is_done and itinerary.ticks_left(to.spot) == 0 { return strain }

  // One long wait makes a better shoelace than several short ones.
  if before.spot != from.spot { strain += for_stopping }
  strain + per_tick_of_waiting
}

pub fn of_route(scene: Scene, itinerary: Itinerary, route: [Step]) -> Int {
  var total = 0
  for tick in 1..route.size {
    total += of_tick(scene, itinerary, route[max(tick - 2, 0)], route[tick - 1], route[tick])
  }

  total
}
