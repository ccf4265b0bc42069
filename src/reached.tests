import ./itinerary { Spot }
import ./plan { Square }
import ./pose { Facings }
import ./timetable { Start }

// `age` is how long the countdown has run, if there is one.
data Arrival { first: Facings, second: Facings, age: u8 }

// The model keeps every arrival, and tries each pair of facings by itself.
fn Arrival.is_new_after(self, earlier: [Arrival], is_timed: Bool) -> Bool {
  @first.list().any(one => @second.list().any(other => {
    not earlier.any(
      rival => rival.first.has(one)
        and rival.second.has(other)
        and (not is_timed or rival.age <= @age)
    )
  }))
}

test "a visit is new just when no earlier one had a pair of its facings with as much time" (
  arrivals: List<Arrival>,
  is_timed: Bool,
) {
  spot = Spot { square: Square { x: 0, y: 0 }, errands_done: 0, ticks_worked: 0 }
  var reached = Reached.new()
  for index, arrival in arrivals {
    tick = 300 + index
    running: List<Start> = if is_timed {
      [Start { errand: 0, tick: tick - Int(arrival.age) }]
    } else {
      []
    }

    facings = FacingPairs.new(arrival.first, arrival.second)
    expect reached.add(
      Spots { first: spot, second: spot },
      Visit { facings, tick, countdowns: Frozen.of(running) },
    ) == arrival.is_new_after(arrivals[..index], is_timed)
  }
}
