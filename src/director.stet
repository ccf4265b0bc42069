// Turns a first draft into a farce. The two neighbors take turns to reroute around each other until
// neither can do better. That's repeated from several random upsets, and the best take is kept.
import parallel
import random
import ./clash
import ./draft { Draft }
import ./itinerary { Itinerary }
import ./near_miss { Tally }
import ./plan { Plan, Square }
import ./restage { Brief }
import ./scene { Role, Scene }
import ./shared_place
import ./show { Show }
import ./strain

// How hard to search.
pub data Budget { draft_nodes: Int, takes: Size, upsets_per_take: Size, width: Size }

pub fn Budget.for_effort(effort: u8) -> Budget {
  Budget {
    draft_nodes: 1_000_000 * Int(effort),
    takes: 4 * Int(effort),
    upsets_per_take: 4,
    width: 600,
  }
}

// Rerouting has nearly always settled down by then.
const max_turns = 6

data Take { draft: Draft, score: Int }

type Director { scene: read Scene, itineraries: [Itinerary; 2], budget: Budget, last_tick: Size }

fn Director.judge(self, take routes: Draft) -> Take {
  var tally = Tally.new()
  for miss in near_miss.find_all(routes.to_show(@scene)) { _ = tally.add(miss) }

  var score = tally.total - strain.per_tick_of_show * routes.routes[0].size
  for role, route in routes.routes { score -= strain.of_route(@scene, @itineraries[role], route) }
  Take { draft: routes, score }
}

fn Director.reroute(self, current: Take, role: Role, take tolls: List<Int>? = none) -> Take? {
  // A very long show gets a narrower search.
  width = min(@budget.width, restage.max_leads / (@last_tick + 1))
  brief = Brief { role, last_tick: @last_tick, width, tolls }
  @judge(try restage.reroute(@scene, @itineraries[Int(role)], current.draft, brief))
}

// Has them take turns to reroute, until neither improves on the take.
fn Director.rehearse(self, take start: Take, leader: Role) -> Take {
  var best = start, role = leader
  for turn in 0..max_turns {
    if @reroute(best, role) is some(next) and next.score > best.score {
      best = next
    } else if turn > 0 {
      break
    }

    role = role.other()
  }

  best
}

// Makes random patches of the floor unwelcoming.
fn random_tolls(plan: Plan, edit rng: random.Rng) -> List<Int> {
  patch_side = rng.between(2, 5)
  var patches = Map<(Int, Int), Int>()
  plan.squares().map(square => {
    patch = (square.x / patch_side, square.y / patch_side)
    patches.get_or_insert_by(patch, () => if rng.chance(0.4) { 4 * strain.per_step } else { 0 })
  })
}

fn Director.shoot(self, first: Take, edit rng: random.Rng) -> Take {
  var best = first
  for _ in 0..@budget.upsets_per_take {
    role = Role.all[rng.below(2)]
    upset = @reroute(best, role, random_tolls(@scene.plan, edit rng)) else best
    next = @rehearse(upset, leader: role.other())
    if next.score > best.score { best = next }
  }

  best
}

// The same scene, seed and budget always give the same show.
pub fn direct(scene: Scene, seed: Int, budget: Budget) -> Show {
  clash.refuse_any(scene)
  shared_place.refuse_any(scene)
  itineraries = itinerary.for_both(scene)
  first_draft = draft.find(scene, itineraries, budget.draft_nodes)

  // The gags may stretch the show, but only so far that the errands still look like its point.
  last_tick = first_draft.routes[0].size * 5 / 4 + 12
  director = Director { scene, itineraries, budget, last_tick }
  first = director.judge(first_draft)
  takes = parallel.filled_by(budget.takes, number => {
    var rng = random.stream(seed, number)
    director.shoot(first, edit rng)
  })

  (takes.max_by(candidate => candidate.score) else first).draft.to_show(scene)
}
