import ./stage { part_of, scene_of }

fn misses_in(rows: [Str], ada: Str, bert: Str) -> List<NearMiss> {
  find_all(Show.new(scene_of(rows), part_of(ada), part_of(bert)))
}

test "one door closes just as another opens" {
  expect misses_in([".+A..+B"], "2,0,west 1,0,west 0,0,west", "6,0,west 6,0,west 5,0,west") == [
    NearMiss { tick: 2, late: :first, delay: 1, watcher: :second, distance: 4, gag: :two_doors },
  ]
}

test "the delay is the least that would do" {
  ada = "2,0,west 1,0,west 0,0,west 0,0,west 0,0,west 0,0,west"
  waits = each(1..5)
  bert = "6,0,west ".repeat(waits + 1) + "5,0,west ".repeat(5 - waits)
  expected: List<Int> = if waits <= 3 { [waits] } else { [] }
  expect misses_in([".+A..+B"], ada, bert).map(miss => Int(miss.delay)) == expected
}

fn gags_in(rows: [Str], ada: Str, bert: Str) -> List<Gag> {
  misses_in(rows, ada, bert).map(miss => miss.gag)
}

test "names what saved them" {
  // Ada steps up out of the bottom row, just as Bert turns to look along it.
  (ada, bert) = ("0,1,north 0,0,north", "3,1,south 3,1,west")
  expect gags_in([".oo.", "A..B"], ada, bert) == [:pillar]
  expect gags_in([".##.", "A..B"], ada, bert) == [:corner]
  expect gags_in([".+A.B"], "2,0,west 1,0,west 0,0,west", "4,0,south 4,0,south 4,0,west") == [:door]
  expect gags_in(["A.", ".B"], "0,0,north 1,0,north", "1,1,south 1,1,west") == [:turned_head]
}

fn miss(tick: Int, delay: Delay, gag: Gag = :door) -> NearMiss {
  NearMiss { tick, late: :first, delay, watcher: :first, distance: 2, gag }
}

test "near misses that come close together count as the best of them" {
  var tally = Tally.new()
  expect [miss(0, 2), miss(1, 1), miss(2, 3), miss(6, 1)].map(next => tally.add(next))
    == [:added, :replaced_latest, :dropped, :dropped]
  expect tally.total == miss(1, 1).worth()
}

test "a gag earns less the second time" {
  var tally = Tally.new()
  expect [miss(0, 1), miss(6, 1), miss(12, 1, :corner)].map(next => tally.add(next))
    == [:added, :added, :added]
  expect tally.total == 220 + 146 + 200
}

expect closest_first([miss(0, 3), miss(6, 1), miss(12, 2)]).map(found => found.tick) == [6, 12, 0]
