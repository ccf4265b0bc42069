// Finds the moments of a show when an errand begins on its cue.
import ./scene { Role }
import ./show { Show }

// `role` begins the errand with this index, which has a cue, on `tick`.
pub data OnCue { tick: Int, role: Role, errand: Int }

// The errand has a cue, and the tick is that errand's first.
spec fn is_true_of(show: Show, moment: OnCue) -> Bool {
  show.scene.neighbor(moment.role).errands.get(moment.errand) is some(errand)
    and errand.cue is not none
    and show.part(moment.role).errand_starts.get(moment.errand) == moment.tick
}

// Each cue on the neighbor's first `count` errands has a moment.
spec fn covers(moments: [OnCue], show: Show, role: Role, count: Int) -> Bool {
  every index in 0..count {
    if show.scene.neighbor(role).errands.get(index)?.cue is not none {
      any moment in moments { moment.role == role and moment.errand == index }
    }
  }
}

fn of_neighbor(show: Show, role: Role) -> List<OnCue> {
  claim every moment in result { is_true_of(show, moment) }
  claim covers(result, show, role, show.scene.neighbor(role).errands.size)

  var found = List<OnCue>()
  for index, errand in show.scene.neighbor(role).errands {
    if errand.cue is none { continue }
    found.push(OnCue { tick: show.part(role).errand_starts[index], role, errand: index })
  }

  found
}

// One for each cue, in the order that they happen, with the first neighbor's first on a tie.
pub fn find_all(show: Show) -> List<OnCue> {
  claim every moment in result { is_true_of(show, moment) }
  claim covers(result, show, :first, show.scene.first.errands.size)
  claim covers(result, show, :second, show.scene.second.errands.size)
  claim every i in 1..result.size {
    (above, below) = (result[i - 1], result[i])
    above.tick < below.tick
      or (above.tick == below.tick and (above.role == :first or below.role == :second))
  }

  found = of_neighbor(show, :first) + of_neighbor(show, :second)
  found.sorted_by(moment => (moment.tick, Int(moment.role)))
}
