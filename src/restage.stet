// Finds the best route for one neighbor while the other keeps theirs.
//
// With the other's route fixed, every sighting and near miss can be foreseen. So this goes forward
// a tick at a time, keeping the best way to have reached each spot and facing.
import ./bounds
import ./draft { Draft }
import ./itinerary { Itinerary, Spot, Step, to_part }
import ./meeting
import ./near_miss { Recent, Tally }
import ./plan { Plan, Square }
import ./pose { Facing, Facings, Pose, any_facing }
import ./scene { Role, Scene }
import ./show
import ./sight
import ./strain

// A search remembers each lead of each tick, so this limits its time and its memory.
pub const max_leads = 1_200_000

pub data Brief {
  role: Role,
  // The route has to end by this tick.
  last_tick: Int,
  // The most routes that are carried from one tick to the next.
  width: Size,
  // Extra strain for being on each square, by index, to push a route out of its rut.
  tolls: List<Int>? = none,
} where (last_tick + 1) * width <= max_leads

// The best route that's known to some step. `parent` is an index in the previous tick's leads.
data Lead { step: Step, parent: Int, strain: Int, tally: Tally }

fn Lead.cost(self) -> Int { @strain - @tally.total }

// The facings in which someone on `square` would see, or be seen by, someone with the other pose.
fn exposed_facings(plan: Plan, square: Square, other: Pose) -> Facings {
  if sight.sees(plan, other, square) { return any_facing }
  if sight.screen_between(plan, square, other.square) is not none { return Facings { bits: 0 } }
  Facings.such_that(facing => sight.is_in_cone(square, facing, other.square))
}

// The other neighbor on one tick, with the exposed facings of each square that's been asked about.
type Hazards { tick: Int, other: Recent, known: Map<Square, [Facings; near_miss.max_delay + 1]> }

// An index in the result is how late the other is.
fn Hazards.on(edit self, plan: Plan, square: Square) -> [Facings; near_miss.max_delay + 1] {
  if @known.get(square) is some(exposed) { return exposed }
  var exposed = [any_facing; near_miss.max_delay + 1]
  for delay, pose in @other { exposed[delay] = exposed_facings(plan, square, pose) }
  @known[square] = exposed
  exposed
}

// What the cues and the brief leave open for one of the neighbor's errands, or for what follows
// them. It can begin from `first_tick` on. Until it's over, a route has to be in time to end by
// `last_tick` if it never waited again, or else it would be late for this errand or one to come.
data Window { first_tick: Int, last_tick: Int }

// An index in the result is a number of errands done.
fn windows(scene: Scene, itinerary: Itinerary, other: [Step], brief: Brief) -> List<Window> {
  (errands, other_starts) = (scene.neighbor(brief.role).errands.size, to_part(other).errand_starts)
  own_first = bounds.errand_number(scene, brief.role, 0)
  other_first = bounds.errand_number(scene, brief.role.other(), 0)
  var found = List.filled(errands + 1, Window { first_tick: 0, last_tick: brief.last_tick })
  for bound in bounds.of_scene(scene) {
    if bound.cue_line is none { continue }
    if own_first <= bound.to < own_first + errands {
      edit window = found[bound.to - own_first]
      window.first_tick = max(window.first_tick, other_starts[bound.from - other_first] + bound.gap)
    } else {
      index = bound.from - own_first
      latest_start = other_starts[bound.to - other_first] - bound.gap
      found[index].last_tick =
        min(found[index].last_tick, latest_start - 1 + itinerary.ticks_from_errand(index))
    }
  }

  for index in reverse 0..errands {
    found[index].last_tick = min(found[index].last_tick, found[index + 1].last_tick)
  }

  found
}

type Search {
  scene: read Scene,
  itinerary: read Itinerary,
  brief: read Brief,
  windows: List<Window>,
  // For each tick, the step and the parent of each lead.
  trail: List<List<(Step, Int)>>,
}

// The last steps of one of the newest leads, latest first.
fn Search.last_steps(self, lead: Int) -> [Step; near_miss.max_delay] {
  var steps = [@trail[@trail.size - 1][lead].0; near_miss.max_delay], index = lead
  for age in 0..near_miss.max_delay {
    // On the first tick, a lead is its own parent.
    (step, parent) = @trail[max(@trail.size - 1 - age, 0)][index]
    steps[age] = step
    index = parent
  }

  steps
}

// Extends each lead by one tick in every safe way, and keeps the best for each spot and facing.
fn Search.advance(self, leads: [Lead], edit hazards: Hazards) -> List<Lead> {
  plan = @scene.plan
  var next = List<Lead>(), slots = Map<Spot, [Int?; 8]>()
  for parent, lead in leads {
    past = @last_steps(parent)
    from = lead.step
    is_near = past.any(step => hazards.on(plan, step.spot.square)[0].has(step.facing))
    turnable = Facings.allowed_by(from.facing).after_turn()
    window = @windows[from.spot.errands_done]
    @itinerary.each_move(from.spot, (spot, facings) => {
      if hazards.tick + @itinerary.ticks_left(spot) > window.last_tick { return }
      if hazards.tick < window.first_tick and from.spot.works_toward(spot) { return }
      if show.trade_places(
        from.spot.square,
        spot.square,
        hazards.other[1].square,
        hazards.other[0].square,
      ) {
        return
      }

      exposed = hazards.on(plan, spot.square)
      toll = if @brief.tolls is some(tolls) { tolls[plan.index(spot.square)] } else { 0 }
      edit slot = slots.get_or_insert(spot, [none; 8])
      for facing in Facing.all {
        if not facings.within(turnable).has(facing) or exposed[0].has(facing) { continue }

        step = Step { spot, facing }
        added = toll + strain.of_tick(@scene, @itinerary, past[1], from, step)
        var child = Lead { step, parent, strain: lead.strain + added, tally: lead.tally }
        if is_near or exposed.any(when_late => when_late.has(facing)) {
          own = [step.pose(), past[0].pose(), past[1].pose(), past[2].pose()]
          (first, second) = if @brief.role == :first {
            (own, hazards.other)
          } else {
            (hazards.other, own)
          }

          if near_miss.closest_at(plan, hazards.tick, first, second) is some(miss) {
            _ = child.tally.add(miss)
          }
        }

        if slot[Int(facing)] is some(rival) {
          if child.cost() < next[rival].cost() { next[rival] = child }
        } else {
          slot[Int(facing)] = next.size
          next.push(child)
        }
      }
    })
  }

  if next.size > @brief.width { @thin_out(edit next) }
  next
}

// A lead that lags may be lying in wait for a gag, and one that's ahead may have paid for it, so
// their costs can't be compared. Each competes only with those that have as much left to do.
fn Search.thin_out(self, edit leads: List<Lead>) {
  leads.sort_by_int(lead => lead.cost())
  var peers = Map<Int, Int>(), ranked = List<(Int, Int)>()
  for index, lead in leads {
    edit rank = peers.get_or_insert(@itinerary.ticks_left(lead.step.spot), 0)
    ranked.push((rank, index))
    rank += 1
  }

  ranked.sort_by_int(((rank, _)) => rank)
  leads = ranked.first_items(@brief.width).map(((_, index)) => leads[index])
}

fn Search.can_end(self, step: Step, other: Pose) -> Bool {
  if not @itinerary.is_done(step.spot) or @itinerary.ticks_left(step.spot) > 0 { return false }
  place = @scene.meeting else return true
  meeting.poses_after(@scene.plan, place, step.pose(), other) is not none
}

fn Search.route_to(self, last_tick: Int, lead: Int) -> List<Step> {
  var route = List<Step>(), index = lead
  for tick in reverse 0..last_tick + 1 {
    (step, parent) = @trail[tick][index]
    route.push(step)
    index = parent
  }

  route.reversed()
}

// Leaves off the ticks at the end on which nothing changes.
fn until_settled(route: [Step]) -> [Step] {
  var size = route.size
  while size > 1 and route[size - 1] == route[size - 2] { size -= 1 }
  route[..size]
}

data Ending { cost: Int, tick: Int, lead: Int }

// Returns none if every route that would have worked was crowded out by the brief's width.
pub fn reroute(scene: Scene, itinerary: Itinerary, current: Draft, brief: Brief) -> Draft? {
  var other = copy until_settled(current.routes[Int(brief.role.other())])
  settled_tick = other.size - 1
  other.grow_to(brief.last_tick + 1, other[settled_tick])
  other_poses = other.map(step => step.pose())

  start = itinerary.start()
  exposed = exposed_facings(scene.plan, start.square, other_poses[0])
  var leads = List<Lead>()
  for facing in itinerary.start_facings().list() {
    if exposed.has(facing) { continue }
    leads.push(Lead {
      step: Step { spot: start, facing },
      parent: leads.size,
      strain: 0,
      tally: Tally.new(),
    })
  }

  var search = Search {
    scene,
    itinerary,
    brief,
    windows: windows(scene, itinerary, other, brief),
    trail: [],
  }

  var best: Ending? = none
  for tick in 0..=brief.last_tick {
    if tick > 0 {
      var hazards = Hazards { tick, other: near_miss.recent_poses(other_poses, tick), known: Map() }
      leads = search.advance(leads, edit hazards)
    }

    search.trail.push(leads.map(lead => (lead.step, lead.parent)))
    if tick < settled_tick { continue }
    for index, lead in leads {
      cost = lead.cost() + strain.per_tick_of_show * tick
      if best is some(ending) and ending.cost <= cost { continue }
      if search.can_end(lead.step, other_poses[tick]) { best = Ending { cost, tick, lead: index } }
    }
  }

  ending = try best
  own = search.route_to(ending.tick, ending.lead)
  other.truncate(own.size)
  Draft { routes: if brief.role == :first { [own, other] } else { [other, own] } }
}
