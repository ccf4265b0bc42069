// What a scene says about when its errands begin, as the least gaps between their first ticks.
import ./scene { Role, Scene }
import ./show { Show }

// Numbers the errands of both neighbors from 0, with the first neighbor's first.
pub fn errand_number(scene: Scene, role: Role, index: Int) -> Int {
  if role == :first { index } else { scene.first.errands.size + index }
}

pub fn errand_count(scene: Scene) -> Int { scene.first.errands.size + scene.second.errands.size }

// Errand number `to` begins at least `gap` ticks after `from` does. A negative gap is a deadline
// for `from`. `cue_line` is the line of the cue that asks for it, if one does.
pub data Bound { from: Int, to: Int, gap: Int, cue_line: Int? = none }

// The first tick of the errand with this number.
pub spec fn start_of(show: Show, number: Int) -> Int {
  firsts = show.first.errand_starts
  firsts.get(number) else show.second.errand_starts.get(number - firsts.size) else 0
}

pub spec fn keeps_all(show: Show, bounds: [Bound]) -> Bool {
  every bound in bounds {
    start_of(show, bound.to) >= start_of(show, bound.from) + bound.gap
  }
}

// The bounds that one errand's cue and its place in the list put on it.
fn of_errand(scene: Scene, role: Role, index: Int) -> List<Bound> {
  claim every show: Show {
    if identical(show.scene, scene) { keeps_all(show, result) }
  }

  (errands, own) = (scene.neighbor(role).errands, errand_number(scene, role, index))
  var found = List<Bound>()
  if index > 0 {
    found.push(Bound { from: own - 1, to: own, gap: errands[index - 1].ticks })
  }

  cue = errands[index].cue else return found
  named = errand_number(scene, role.other(), cue.named)
  named_ticks: Int = scene.neighbor(role.other()).errands[cue.named].ticks
  (least, most): (Int, Int?) = match cue.timing {
    :after(none) => (named_ticks, none)
    :after(some(limit)) => (named_ticks, named_ticks - 1 + limit)
    :during => (0, named_ticks - errands[index].ticks)
  }

  found.push(Bound { from: named, to: own, gap: least, cue_line: cue.line_number })
  if most is some(gap) {
    found.push(Bound { from: own, to: named, gap: -gap, cue_line: cue.line_number })
  }

  found
}

// The bounds that would hold even if walking took no time and nobody could see.
pub fn of_scene(scene: Scene) -> List<Bound> {
  claim every show: Show {
    if identical(show.scene, scene) { keeps_all(show, result) }
  }

  var found = List<Bound>()
  for role in Role.all {
    for index in 0..scene.neighbor(role).errands.size {
      found.extend(of_errand(scene, role, index))
    }
  }

  found
}

// Bounds that lead from an errand back to itself, and would have it begin later than it does.
pub data Circle { bounds: List<Bound> }

// `causes` has the bound that last put off each errand. This follows them back from `errand`.
fn circle_behind(causes: [Bound?], errand: Int) -> Circle? {
  // A trail with a step for every errand has to have entered a circle.
  var at = errand
  for _ in 0..causes.size { at = (try causes[at]).from }

  var bounds = List<Bound>()
  while bounds.last()?.from != at {
    bounds.push(causes[bounds.last()?.from else at] else panic("a circle has no end"))
  }

  Circle { bounds: bounds.reversed() }
}

// The earliest that each errand can begin, counting from 0. It's Bellman and Ford's method, which
// is quickest if each bound comes after those that lead to it.
pub fn earliest_starts(errands: Int, bounds: [Bound]) -> List<Int> {
  var starts = List.filled(errands, 0)
  var causes: List<Bound?> = List.filled(errands, none)
  loop {
    var last_moved: Int? = none
    for bound in bounds {
      if starts[bound.to] >= starts[bound.from] + bound.gap { continue }
      starts[bound.to] = starts[bound.from] + bound.gap
      causes[bound.to] = bound
      last_moved = bound.to
    }

    errand = last_moved else return starts
    if circle_behind(causes, errand) is some(circle) { fail circle }
  }
}

// For each errand that `is_wanted`, the least gap to it from each errand that has a chain of bounds
// to it. It's Johnson's method.
pub fn least_gaps(bounds: [Bound], is_wanted: [Bool]) -> List<List<Int?>?> {
  starts = earliest_starts(is_wanted.size, bounds)
  var leading_to = List.filled(starts.size, List<Bound>())
  for bound in bounds { leading_to[bound.to].push(bound) }

  List.filled_by(starts.size, errand => {
    if is_wanted[errand] { gaps_to(errand, leading_to, starts) } else { none }
  })
}

// `starts` keeps every bound, so a chain has more time to spare there with each bound that's added.
// That lets this settle the errands in order of their time to spare.
fn gaps_to(target: Int, leading_to: [List<Bound>], starts: [Int]) -> List<Int?> {
  var gaps: List<Int?> = List.filled(starts.size, none)
  var queue = Heap<(Int, Int)>()
  queue.push((0, target), (a, b) => a < b)
  while queue.pop((a, b) => a < b) is some((spare, errand)) {
    if gaps[errand] is not none { continue }
    gaps[errand] = starts[target] - starts[errand] - spare
    for bound in leading_to[errand] {
      more = starts[errand] - starts[bound.from] - bound.gap
      queue.push((spare + more, bound.from), (a, b) => a < b)
    }
  }

  gaps
}
