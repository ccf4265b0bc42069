// What a search for a draft has already reached, so that it doesn't try the same thing twice. It's
// only worth coming back to two spots with new facings, or with more time left on a `within`.
import ./itinerary { Spots }
import ./pose { FacingPairs }
import ./timetable { Countdowns }

// The search comes to two spots on `tick`, and the neighbors may have any of these `facings`.
pub data Visit { facings: FacingPairs, tick: Int, countdowns: Countdowns }

// Whether every `within` has at least as long to run as in `other`. Both have to be visits to the
// same spots, since those decide which countdowns are running.
fn Visit.has_as_much_time_as(self, other: Visit) -> Bool {
  every i in 0..@countdowns.size {
    @tick - @countdowns[i].tick <= other.tick - other.countdowns[i].tick
  }
}

// With one countdown running, each pair of facings has just one rival, so this is room for all.
const max_rivals = 64

// The earlier visits to two spots, each with just the facings for which none has had more time.
type Rivals { visits: List<Visit> = [] }
  // A new visit is compared with so many others at most, so it takes no longer as the search grows.
  claim @visits.size <= max_rivals

// The visit becomes a rival if it has facings that none of these has had with as much time.
fn Rivals.add(edit self, visit: Visit) -> Bool {
  var won = visit.facings
  for rival in @visits {
    if rival.facings.overlaps(won) and rival.has_as_much_time_as(visit) {
      won = won.without(rival.facings)
    }
  }

  if won.is_empty() { return false }
  for edit rival in @visits {
    if rival.facings.overlaps(won) and visit.has_as_much_time_as(rival) {
      rival.facings = rival.facings.without(won)
    }
  }

  @visits.retain(rival => not rival.facings.is_empty())

  // Forgetting a rival can only make the search repeat itself.
  if @visits.size == max_rivals { _ = @visits.remove(0) }
  @visits.push(Visit { ..visit, facings: won })
  true
}

// With no countdown running, all visits have the same time, so their rivals come to just one set of
// facings. Keeping Rivals for those too makes a hard search 4 to 14 percent slower.
pub type Reached { rivals: Map<Spots, Rivals>, untimed: Map<Spots, FacingPairs> }

pub fn Reached.new() -> Reached { Reached { rivals: Map(), untimed: Map() } }

// Says whether the visit has a pair of facings that none has had on these spots with as much time.
pub fn Reached.add(edit self, spots: Spots, visit: Visit) -> Bool {
  if visit.countdowns.is_empty() {
    @untimed.get_or_insert(spots, FacingPairs.empty()).add(visit.facings)
  } else {
    @rivals.get_or_insert(spots, Rivals {}).add(visit)
  }
}
