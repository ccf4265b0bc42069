// Finds cues that couldn't all be kept even if walking took no time and nobody could see.
import ./bounds { Bound, Circle }
import ./scene { Scene }

// The lines of some cues that clash, in order. They wouldn't if any one of them were left out.
pub data Clash { line_numbers: List<Int> }

fn find_circle(scene: Scene, among: [Bound]) -> Circle? {
  _ = bounds.earliest_starts(bounds.errand_count(scene), among) catch circle { return circle }
  none
}

fn cue_lines(circle: Circle) -> Set<Int> {
  Set.of(circle.bounds.filter_map(bound => bound.cue_line))
}

fn is_left_in(bound: Bound, kept_lines: Set<Int>) -> Bool {
  if bound.cue_line is some(line) { kept_lines.has(line) } else { true }
}

pub fn refuse_any(scene: Scene) {
  all = bounds.of_scene(scene)
  var circle = find_circle(scene, all) else return
  for suspect in cue_lines(circle).keys() {
    var others = cue_lines(circle)
    if not others.swap_remove(suspect) { continue }

    // Going round the circle first saves a pass over all the bounds for each step of it.
    rest = [circle.bounds[..], all[..]].flat_map(some_bounds => {
      some_bounds.filter(bound => is_left_in(bound, others))
    })

    if find_circle(scene, rest) is some(smaller) { circle = smaller }
  }

  fail Clash { line_numbers: cue_lines(circle).keys().sorted() }
}
