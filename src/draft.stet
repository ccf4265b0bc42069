// Finds some way for both neighbors to finish unseen, with no thought for comedy.
//
// It's a best-first search over both of them at once, so it finds a way whenever there is one,
// unless it runs out of room. Along a given pair of routes, where one neighbor looks doesn't affect
// where the other may. So a node holds every facing that each could have by then, and the turns of
// the head are only chosen at the end.
import ./agenda { Agenda }
import ./itinerary { Itinerary, Spot, Spots, Step, to_part }
import ./meeting
import ./plan { Plan, Square }
import ./pose { Facing, FacingPairs, Facings, Pose }
import ./reached { Reached, Visit }
import ./scene { Scene }
import ./show { Show }
import ./sight
import ./timetable { Countdowns, Timetable }

// A route for each neighbor, by role. They have the same length, and stop short of any meeting.
pub data Draft { routes: [List<Step>; 2] }

// Adds the meeting, if there is one, and checks the result.
pub fn Draft.to_show(self, scene: Scene) -> Show {
  var first = to_part(@routes[0]), second = to_part(@routes[1])
  if scene.meeting is some(place) {
    last = first.poses.size - 1
    (one, other) = meeting.poses_after(scene.plan, place, first.poses[last], second.poses[last])
      else panic("a draft ends one tick from its meeting")

    first.poses.push(one)
    second.poses.push(other)
  }

  Show.new(scene, first, second) catch breach { panic("the search broke a rule: {breach}") }
}

// Why there's no draft. `errands_done` says, by role, how far the most promising attempt got.
pub type NoDraft =
  | seen_from_start  // The first tick is a sighting, however they face.
  | impossible(errands_done: [Int; 2])
  | gave_up(errands_done: [Int; 2])

// One neighbor's half of a node.
data Stance { spot: Spot, facings: Facings }

data Node { stances: [Stance; 2], tick: Int, parent: Int?, countdowns: Countdowns }

fn spots_of(stances: [Stance; 2]) -> Spots {
  Spots { first: stances[0].spot, second: stances[1].spot }
}

// A hasty search always goes on from the most promising node. So it begins an errand as soon as the
// timetable allows, and if a `within` then runs out, it tries everything else before it tries
// beginning one tick later. A wary search gives turns to nodes with plenty of time to spare too.
type Manner = hasty | wary

type Search {
  scene: read Scene,
  itineraries: [Itinerary],
  timetable: read Timetable,
  manner: Manner,
  nodes: List<Node> = [],
  // Each item is an index in `nodes`.
  agenda: Agenda = Agenda.new(),
  reached: Reached = Reached.new(),
}

fn starting_stance(itinerary: Itinerary) -> Stance {
  Stance { spot: itinerary.start(), facings: itinerary.start_facings() }
}

fn starting_node(itineraries: [Itinerary; 2]) -> Node {
  stances = [starting_stance(itineraries[0]), starting_stance(itineraries[1])]
  Node { stances, tick: 0, parent: none, countdowns: Frozen.of([]) }
}

// Leaves out the facings in which someone with this stance would see `target`.
fn Stance.averting(self, plan: Plan, target: Square) -> Stance {
  averted = @facings.within(Facings.such_that(f => not sight.is_in_cone(@spot.square, f, target)))
  if averted != @facings and sight.screen_between(plan, @spot.square, target) is none {
    Stance { ..self, facings: averted }
  } else {
    self
  }
}

// The node's stances with just the facings that are safe, if each neighbor has one.
fn Node.safe_stances(self, plan: Plan) -> [Stance; 2]? {
  first = @stances[0].averting(plan, @stances[1].spot.square)
  second = @stances[1].averting(plan, @stances[0].spot.square)
  if first.facings.is_empty() or second.facings.is_empty() { none } else { [first, second] }
}

fn Stance.next_stances(self, itinerary: Itinerary) -> List<Stance> {
  var stances = List<Stance>()
  itinerary.each_move(@spot, (spot, facings) => {
    stances.push(Stance { spot, facings: facings.within(@facings.after_turn()) })
  })

  stances
}

// In a wary search, nodes share a lane if they have the same countdowns, and each has as much time
// to spare, within a factor of two. It's a hash, and a collision only has two lanes share a turn.
fn Search.lane_of(self, node: Node) -> Int {
  var lane = 0
  if @manner == :hasty { return lane }
  for countdown in node.countdowns.value {
    spare = @timetable.ticks_to_spare(countdown, spots_of(node.stances), node.tick)
    lane = lane *% 1_000_003 +% (64 * countdown.errand + (spare + 1).bit_width())
  }

  lane
}

// Queues what's safe in the node, unless all of that has been reached before.
fn Search.offer(edit self, node: Node) {
  [first, second] = node.safe_stances(@scene.plan) else return
  facings = FacingPairs.new(first.facings, second.facings)
  visit = Visit { facings, tick: node.tick, countdowns: node.countdowns }
  if not @reached.add(spots_of(node.stances), visit) { return }

  // Progress counts for more than time, since any way at all will do.
  ticks_left = @itineraries[0].ticks_left(first.spot) + @itineraries[1].ticks_left(second.spot)
  @agenda.push(@lane_of(node), 2 * ticks_left + node.tick, @nodes.size)
  @nodes.push(Node { ..node, stances: [first, second] })
}

// Facings with which the draft can end at this node, if there are any.
fn Node.ending(self, scene: Scene, itineraries: [Itinerary]) -> [Facing; 2]? {
  for role, stance in @stances {
    itinerary = itineraries[role]
    if not itinerary.is_done(stance.spot) or itinerary.ticks_left(stance.spot) > 0 { return none }
  }

  for first in @stances[0].facings.list() {
    for second in @stances[1].facings.list() {
      place = scene.meeting else return [first, second]
      one = Pose { square: @stances[0].spot.square, facing: first }
      other = Pose { square: @stances[1].spot.square, facing: second }
      if meeting.poses_after(scene.plan, place, one, other) is not none { return [first, second] }
    }
  }

  none
}

// Works back from the last node, turning the head as little as it can.
fn Search.route_to(self, last: Int, role: Int, last_facing: Facing) -> List<Step> {
  var route = List<Step>(), facing = last_facing
  var at: Int? = last
  while at is some(index) {
    stance = @nodes[index].stances[role]
    facing = stance.facings.list().min_by(earlier => earlier.turn_to(facing).abs())
      else panic("a node has a facing")

    route.push(Step { spot: stance.spot, facing })
    at = @nodes[index].parent
  }

  route.reversed()
}

// The errands that each has done, at the node where they've done the most between them.
fn Search.best_progress(self) -> [Int; 2] {
  best = @nodes.max_by(node => node.stances.sum(stance => stance.spot.errands_done))
    else panic("a search has its starting node")

  [best.stances[0].spot.errands_done, best.stances[1].spot.errands_done]
}

fn Search.new(
  scene: Scene,
  itineraries: [Itinerary; 2],
  timetable: Timetable,
  manner: Manner,
) -> Search {
  var search = Search { scene, itineraries, timetable, manner }
  search.offer(starting_node(itineraries))
  search
}

// Goes on until it has a draft, or more than `max_nodes` nodes, or nothing left to try.
fn Search.run(edit self, max_nodes: Int) -> Draft? {
  while @nodes.size <= max_nodes and @agenda.pop() is some(index) {
    node = @nodes[index]
    if node.ending(@scene, @itineraries) is some(facings) {
      return Draft { routes: [@route_to(index, 0, facings[0]), @route_to(index, 1, facings[1])] }
    }

    (from, tick) = (spots_of(node.stances), node.tick + 1)
    seconds = node.stances[1].next_stances(@itineraries[1])
    for first in node.stances[0].next_stances(@itineraries[0]) {
      for second in seconds {
        to = spots_of([first, second])
        if show.trade_places(
          from.first.square, to.first.square, from.second.square, to.second.square,
        ) {
          continue
        }

        countdowns = @timetable.advance(node.countdowns, from, to, tick) else continue
        @offer(Node { stances: [first, second], tick, parent: index, countdowns })
      }
    }
  }

  none
}

// A hasty search nearly always needs fewer nodes than this, unless it's stuck.
const head_start = 100_000

// The hasty search goes first, since its drafts have the least waiting. If it seems stuck, a wary
// one has a try, with half as much room, before it goes on.
pub fn find(scene: Scene, itineraries: [Itinerary; 2], max_nodes: Int) -> Draft {
  if starting_node(itineraries).safe_stances(scene.plan) is none { fail NoDraft.seen_from_start }
  timetable = Timetable.new(scene, itineraries) catch _ { fail NoDraft.impossible([0, 0]) }

  var hasty = Search.new(scene, itineraries, timetable, :hasty), is_hopeless = false
  if hasty.run(min(head_start, max_nodes)) is some(draft) { return draft }
  if timetable.has_countdowns() and not hasty.agenda.is_empty() {
    var wary = Search.new(scene, itineraries, timetable, :wary)
    if wary.run(max_nodes / 2) is some(draft) { return draft }
    is_hopeless = wary.agenda.is_empty()
  }

  if hasty.run(max_nodes) is some(draft) { return draft }
  if is_hopeless or hasty.agenda.is_empty() { fail NoDraft.impossible(hasty.best_progress()) }
  fail NoDraft.gave_up(hasty.best_progress())
}
