// Finds cues that couldn't be kept even if walking took no time and nobody could see.
import ./bounds { Bound, Circle, keeps_all, start_of }
import ./scene { Scene }
import ./show { Show }

// The lines of some cues that clash, in order. They wouldn't if any one of them were left out.
pub data Clash { line_numbers: List<Int> }

fn find_circle(scene: Scene, among: [Bound]) -> Circle? {
  _ = bounds.earliest_starts(bounds.errand_count(scene), among) catch circle { return circle }
  none
}

fn cue_lines(circle: Circle) -> Set<Int> {
  Set.of(circle.bounds.filter_map(bound => bound.cue_line))
}

fn is_left_in(bound: Bound, kept_lines: Set<Int>) -> Bool {
  if bound.cue_line is some(line) { kept_lines.has(line) } else { true }
}

// Goes round the circle, to check that it's made of these bounds and that no show could keep them.
fn is_contradiction(circle: Circle, all: [Bound]) -> Bool {
  claim if result {
    every show: Show { not keeps_all(show, all) }
  }

  origin = circle.bounds.first()?.from else return false
  var at = origin, total = 0
  for bound in circle.bounds {
    invariant every show: Show {
      if keeps_all(show, all) { start_of(show, at) >= start_of(show, origin) + total }
    }

    if bound.from != at or not all.has(bound) { return false }
    at = bound.to
    total += bound.gap
  }

  at == origin and total > 0
}

pub fn refuse_any(scene: Scene) {
  // No cues are said to clash in a scene that can be played.
  claim if fails {
    every show: Show { not identical(show.scene, scene) }
  }

  all = bounds.of_scene(scene)
  var circle = find_circle(scene, all) else return
  for suspect in cue_lines(circle).keys() {
    var others = cue_lines(circle)
    if not others.swap_remove(suspect) { continue }

    // Going round the circle first saves a pass over all the bounds for each step of it.
    rest = [circle.bounds[..], all[..]].flat_map(some_bounds => {
      some_bounds.filter(bound => is_left_in(bound, others))
    })

    if find_circle(scene, rest) is some(smaller) { circle = smaller }
  }

  if not is_contradiction(circle, all) { panic("the cues that were found don't clash") }
  fail Clash { line_numbers: cue_lines(circle).keys().sorted() }
}
