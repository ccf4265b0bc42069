// Looks ahead from a moment of a draft, to see whether the cues can still be kept. It allows for
// the walks, but not for keeping out of sight.
//
// Without it, a search would begin an errand as soon as it could, and only learn hundreds of ticks
// later that the other neighbor can't arrive in time.
import ./bounds { Bound, errand_number }
import ./itinerary { Itinerary, Spot, Spots }
import ./scene { Role, Scene }

// The first tick of the errand with this number.
pub data Start { errand: Int, tick: Int }

// The errands that have begun, and are named by a `within` whose own errand hasn't. They're in
// order of number. The rest of the past that matters to the cues can be told from the neighbors'
// spots.
pub type Countdowns = Frozen<List<Start>>

pub type Timetable {
  scene: read Scene,
  itineraries: [Itinerary],
  // For each errand that has a part in a cue, how long after each other errand it has to begin.
  gaps_to: List<List<Int?>?>,
  // For each errand, the last one that has to begin `within` some ticks of it.
  last_follower: List<Int?>,
}

// The least time from the start of each errand to the start of the same neighbor's next.
fn walking_bounds(scene: Scene, role: Role, itinerary: Itinerary) -> List<Bound> {
  errands = scene.neighbor(role).errands
  var found = List<Bound>()
  for index in 1..errands.size {
    (before, errand) = (errands[index - 1], errands[index])
    has_about_face = before.square == errand.square
      and before.facing is some(from)
      and errand.facing is some(to)
      and not from.can_turn_to(to)

    gap = itinerary.ticks_from_errand(index - 1) - itinerary.ticks_from_errand(index)
    number = errand_number(scene, role, index)
    found.push(Bound {
      from: number - 1,
      to: number,
      gap: gap + if has_about_face { 1 } else { 0 },
    })
  }

  found
}

// It fails if the walks leave no way to keep the cues.
pub fn Timetable.new(scene: Scene, itineraries: [Itinerary; 2]) -> Timetable {
  all = Role.all.flat_map(role => walking_bounds(scene, role, itineraries[Int(role)]))
    + bounds.of_scene(scene)
  count = bounds.errand_count(scene)
  var is_watched = List.filled(count, false)
  var last_follower: List<Int?> = List.filled(count, none)
  for role in Role.all {
    for index, errand in scene.neighbor(role).errands {
      cue = errand.cue else continue
      own = errand_number(scene, role, index)
      named = errand_number(scene, role.other(), cue.named)
      is_watched[own] = true
      is_watched[named] = true
      if cue.timing is :after(some(_)) { last_follower[named] = own }
    }
  }

  Timetable { scene, itineraries, gaps_to: bounds.least_gaps(all, is_watched), last_follower }
}

// The errand that a neighbor works on in this tick, or else the next, at the soonest it can begin.
fn Timetable.current(self, role: Role, from: Spot, to: Spot, tick: Int) -> Start? {
  itinerary = @itineraries[Int(role)]
  if itinerary.is_done(from) { return none }

  errand = errand_number(@scene, role, from.errands_done)
  if from.works_toward(to) { return Start { errand, tick: tick - from.ticks_worked } }
  walk = itinerary.ticks_left(to) - itinerary.ticks_from_errand(to.errands_done)
  Start { errand, tick: tick + walk + 1 }
}

// While a neighbor works on a square, the other's next errand there has to wait. This is that
// errand, at the soonest it can begin, which is a tick after stepping onto the square.
fn Timetable.shut_out_by(self, role: Role, from: Spots, to: Spots, tick: Int) -> Start? {
  (own, others_done) = (from.of(role), from.of(role.other()).errands_done)
  if not own.works_toward(to.of(role)) { return none }

  to_come = @scene.neighbor(role.other()).errands[others_done..]
  index = others_done + try to_come.find_where(errand => errand.square == own.square)
  ticks_left = @scene.neighbor(role).errands[own.errands_done].ticks - own.ticks_worked
  Start { errand: errand_number(@scene, role.other(), index), tick: tick + ticks_left + 1 }
}

// Whether an errand that has begun should have waited, given the `soonest` starts of some others.
fn Timetable.is_too_soon(self, begun: Start, soonest: [Start?; 2]) -> Bool {
  gaps = @gaps_to[begun.errand] else return false
  soonest.any(other => {
    other is some(start) and gaps[start.errand] is some(gap) and begun.tick < start.tick + gap
  })
}

// The countdowns on `tick`, when the neighbors go `from` two spots `to` two more. It's none if that
// breaks a cue, or is sure to later.
pub fn Timetable.advance(
  self,
  before: Countdowns,
  from: Spots,
  to: Spots,
  tick: Int,
) -> Countdowns? {
  current = [
    @current(:first, from.first, to.first, tick),
    @current(:second, from.second, to.second, tick),
  ]
  if before.any(begun => @is_too_soon(begun, current)) { return none }

  var begun_now = List<Start>()
  for errand in current {
    start = errand else continue
    if start.tick <= tick and @is_too_soon(start, current) { return none }
    if start.tick == tick { begun_now.push(start) }
  }

  if begun_now.is_empty() { return before }

  all_begun = [before.value[..], begun_now[..]].flat_map(starts => copy starts)
  shut_out = [@shut_out_by(:first, from, to, tick), @shut_out_by(:second, from, to, tick)]
  if all_begun.any(begun => @is_too_soon(begun, shut_out)) { return none }

  running = all_begun.filter(begun => {
    @last_follower[begun.errand] is some(follower)
      and not begun_now.any(start => start.errand == follower)
  })

  Frozen.of(running.sorted_by(start => start.errand))
}

// Whether any errand starts a countdown.
pub fn Timetable.has_countdowns(self) -> Bool { @last_follower.any(last => last is not none) }

// How many ticks the neighbors could still lose from these spots, before a countdown runs out.
pub fn Timetable.ticks_to_spare(self, countdown: Start, spots: Spots, tick: Int) -> Int {
  gaps = @gaps_to[countdown.errand] else panic("a countdown's errand has a part in a cue")
  spare = Role.all.filter_map(role => {
    (spot, itinerary) = (spots.of(role), @itineraries[Int(role)])
    next = spot.errands_done + if spot.ticks_worked > 0 { 1 } else { 0 }
    if next == @scene.neighbor(role).errands.size { return none }

    latest = countdown.tick - try gaps[errand_number(@scene, role, next)]
    soonest = tick + itinerary.ticks_left(spot) - itinerary.ticks_from_errand(next) + 1
    latest - soonest
  })

  spare.min() else panic("a countdown leads to an errand that hasn't begun")
}
