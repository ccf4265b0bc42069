import ./scene { Errand, Role }
import ./sketch { Sketch }
import ./stage { scene_of }

// Ada's first errand is on line 4.
fn clash_in(ada: [Str], bert: [Str]) -> List<Int> { listed(scene_of(["A#B"], ada, bert)) }

fn listed(scene: Scene) -> List<Int> {
  refuse_any(scene) catch clash { return clash.line_numbers }
  []
}

test "an errand fits during one that's just as long, but no shorter" {
  expect clash_in(["hide at A for 3 during \"seek\""], ["seek at B for 3"]) == []
  expect clash_in(["hide at A for 4 during \"seek\""], ["seek at B for 3"]) == [4]
}

test "a within has to leave time for the errands in between" {
  bert = ["yawn at B for 3 after \"ring\"", "answer at B after \"ring\" within 4"]
  expect clash_in(["ring at A"], bert) == []
  expect clash_in(["ring at A"], [bert[0], "answer at B after \"ring\" within 3"]) == [6, 7]
}

test "the longest errands and limits don't overflow" {
  most = "2147483647"
  bert = ["yawn at B for {most} after \"ring\"", "answer at B after \"ring\" within {most}"]
  expect clash_in(["ring at A for {most}"], [bert[0][..], bert[1][..]]) == [6, 7]
}

// The model tries every start for every errand, as README.md defines the cues. It uses no bounds.
fn model_can_keep(scene: Scene, lines: [Int]) -> Bool {
  // Leaving out a tick on which neither works breaks no cue, so they needn't take longer than this.
  end = (scene.first.errands + scene.second.errands).sum(errand => Int(errand.ticks))
  seconds = every_timing(scene.second.errands, 0, end)
  every_timing(scene.first.errands, 0, end).any(first => {
    seconds.any(second => {
      keeps(scene.first.errands, first, second, lines)
        and keeps(scene.second.errands, second, first, lines)
    })
  })
}

// Each timing has the first and the last tick of each errand.
fn every_timing(errands: [Errand], from: Int, end: Int) -> List<List<(Int, Int)>> {
  errand = errands.first() else return [[]]
  var timings = List<List<(Int, Int)>>()
  for first in from..=end - errand.ticks {
    last = first + errand.ticks - 1
    for rest in every_timing(errands[1..], last + 1, end) {
      timings.push([(first, last)][..] + rest)
    }
  }

  timings
}

fn keeps(errands: [Errand], own: [(Int, Int)], other: [(Int, Int)], lines: [Int]) -> Bool {
  for index, errand in errands {
    cue = errand.cue else continue
    ((first, last), (named_first, named_last)) = (own[index], other[cue.named])
    is_kept = match cue.timing {
      :after(none) => first > named_last
      :after(some(limit)) => 1 <= first - named_last <= limit
      :during => named_first <= first and last <= named_last
    }

    if lines.has(cue.line_number) and not is_kept { return false }
  }

  true
}

test "cues are listed just when some clash, and none of those could be left out" {
  set_time_limit(120s)
  var sizes = Set<Int>()
  for seed in 0..40_000 {
    scene = Sketch.new(seed, 2, 2, max_errands: 3).with_cues(seed, chance: 0.8).scene
    lines = listed(scene)

    // A clash of more than two cues is rare, so it takes many more scenes to meet some.
    if seed >= 1500 and lines.size <= 2 { continue }
    sizes.add(lines.size)
    if lines.is_empty() {
      cues =
        Role.all.flat_map(role => scene.neighbor(role).errands.filter_map(errand => errand.cue))
      expect model_can_keep(scene, cues.map(cue => cue.line_number))
      continue
    }

    expect lines.is_sorted() and not model_can_keep(scene, lines)
    for left_out in lines {
      expect model_can_keep(scene, lines.filter(line => line != left_out))
    }
  }

  // Each cue leads from one neighbor to the other, so a circle never takes three.
  expect sizes == Set.of([0, 1, 2, 4])
}
