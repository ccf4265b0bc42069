// Finds the moments of a show when an errand begins on its cue.
import ./scene { Role }
import ./show { Show }

// `role` begins the errand with this index, which has a cue, on `tick`.
pub data OnCue { tick: Int, role: Role, errand: Int }

// One for each cue, in the order that they happen, with the first neighbor's first on a tie.
pub fn find_all(show: Show) -> List<OnCue> {
  var found = List<OnCue>()
  for role in Role.all {
    for index, errand in show.scene.neighbor(role).errands {
      if errand.cue is none { continue }
      found.push(OnCue { tick: show.part(role).errand_starts[index], role, errand: index })
    }
  }

  found.sorted_by(moment => (moment.tick, Int(moment.role)))
}
