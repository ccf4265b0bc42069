// What a scene says about when its errands begin, as the least gaps between their first ticks.
import ./scene { Role, Scene }

// Numbers the errands of both neighbors from 0, with the first neighbor's first.
pub fn errand_number(scene: Scene, role: Role, index: Int) -> Int {
  if role == :first { index } else { scene.first.errands.size + index }
}

pub fn errand_count(scene: Scene) -> Int { scene.first.errands.size + scene.second.errands.size }

// Errand number `to` begins at least `gap` ticks after `from` does. A negative gap is a deadline
// for `from`. `cue_line` is the line of the cue that asks for it, if one does.
pub data Bound { from: Int, to: Int, gap: Int, cue_line: Int? = none }

// The bounds that one errand's cue and its place in the list put on it.
fn of_errand(scene: Scene, role: Role, index: Int) -> List<Bound> {
  (errands, own) = (scene.neighbor(role).errands, errand_number(scene, role, index))
  var found = List<Bound>()
  if index > 0 {
    found.push(Bound { from: own - 1, to: own, gap: errands[index - 1].ticks })
  }

  cue = errands[index].cue else return found
  named = errand_number(scene, role.other(), cue.named)
  named_ticks: Int = scene.neighbor(role.other()).errands[cue.named].ticks
  (least, most): (Int, Int?) = match cue.timing {
    :after(none) => (named_ticks, none)
    :after(some(limit)) => (named_ticks, named_ticks - 1 + limit)
    :during => (0, named_ticks - errands[index].ticks)
  }

  found.push(Bound { from: named, to: own, gap: least, cue_line: cue.line_number })
  if most is some(gap) {
    found.push(Bound { from: own, to: named, gap: -gap, cue_line: cue.line_number })
  }

  found
}

// The bounds that would hold even if walking took no time and nobody could see.
pub fn of_scene(scene: Scene) -> List<Bound> {
  var found = List<Bound>()
  for role in Role.all {
    for index in 0..scene.neighbor(role).errands.size {
      found.extend(of_errand(scene, role, index))
    }
  }

  found
}

// Bounds that lead from an errand back to itself, and would have it begin later than it does.
pub data Circle { bounds: List<Bound> }

// `causes` has the bound that last put off each errand. This follows them back from `errand`.
fn circle_behind(causes: [Bound?], errand: Int) -> Circle? {
  // A trail with a step for every errand has to have entered a circle.
  var at = errand
  for _ in 0..causes.size { at = (try causes[at]).from }

  var bounds = List<Bound>()
  while bounds.last()?.from != at {
    bounds.push(causes[bounds.last()?.from else at] else panic("a circle has no end"))
  }

  Circle { bounds: bounds.reversed() }
}

// The earliest that each errand can begin, counting from 0. It's Bellman and Ford's method, which
// is quickest if each bound comes after those that lead to it.
pub fn earliest_starts(errands: Int, bounds: [Bound]) -> List<Int> {
  var starts = List.filled(errands, 0)
  var causes: List<Bound?> = List.filled(errands, none)
  loop {
    var last_moved: Int? = none
    for bound in bounds {
      if starts[bound.to] >= starts[bound.from] + bound.gap { continue }
      starts[bound.to] = starts[bound.from] + bound.gap
      causes[bound.to] = bound
      last_moved = bound.to
    }

    errand = last_moved else return starts
    if circle_behind(causes, errand) is some(circle) { fail circle }
  }
}
