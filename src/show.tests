import ./stage { part_of, scene_of }

// Ada's part is judged while Bert stares at the far wall.
fn with_errands(ada: Str, errand_starts: [Int]) -> Show {
  scene = scene_of(["AM.B", "#o.."], ada: ["post at M for 2 facing north", "rest at A for 1"])
  part = part_of(ada, errand_starts)
  Show.new(scene, part, part_of("3,0,east ".repeat(part.poses.size)))
}

const good = "0,0,north 1,0,north 1,0,north 1,0,north 0,0,west 0,0,west"

expect with_errands(good, [2, 5]).unseen_ticks == 6

test "refuses errands that are skipped, cut short, out of order or done facing the wrong way" {
  expect with_errands(good, [2]) fails :errand_undone
  expect with_errands(good, [each(-1, 1, 3, Int.max_value()), 5]) fails :errand_undone
  expect with_errands(good, [2, 6]) fails :errand_undone
  expect with_errands(good.replace("1,0,north 0", "1,0,west 0"), [2, 5]) fails :errand_undone
  expect with_errands("0,0,north 0,0,north 1,0,north 1,0,north 1,0,north", [
    3, 1,
  ]) fails :errand_undone
}

test "refuses a leap, a walk through something solid, and a start somewhere else" {
  expect with_errands("0,0,north 2,0,north", []) fails :bad_step
  expect with_errands("0,0,south 0,1,south", []) fails :bad_step
  expect with_errands("0,0,north 0,-1,north", []) fails :bad_step
  expect with_errands("1,0,north", []) fails :wrong_start
}

test "refuses a sharp turn, a step backward, and a start that faces the wrong way" {
  expect with_errands("0,0,north 0,0,southeast", []) fails :bad_step
  expect with_errands("0,0,north 1,0,northwest", []) fails :bad_step

  var scene = scene_of(["A#B"])
  scene.second.facing = :east
  expect Show.new(scene, part_of("0,0,west"), part_of("2,0,east")) succeeds
  expect Show.new(scene, part_of("0,0,east"), part_of("2,0,northeast")) fails :wrong_start
}

fn side_by_side(ada: Str, bert: Str, ending: Str = "") -> Show {
  Show.new(scene_of(["ABC"], ending: ending), part_of(ada), part_of(bert))
}

test "refuses a sighting by either neighbor, and a swap" {
  expect side_by_side("0,0,north 0,0,east", "1,0,north 1,0,north") fails :seen
  expect side_by_side("0,0,north 0,0,north", "1,0,northwest 1,0,north") fails :seen
  expect side_by_side("0,0,north 1,0,north", "1,0,north 1,0,north") fails :seen
  expect side_by_side("0,0,north 1,0,north", "1,0,north 0,0,north") fails :collision
  expect side_by_side("0,0,north", "1,0,north 1,0,north") fails :unequal_lengths
}

test "a meeting is nose to nose, at its place, on the last tick" {
  (ada, bert) = ("0,0,north 0,0,east", "1,0,north 1,0,west")
  expect side_by_side(ada, bert, "meet at B").unseen_ticks == 1
  expect side_by_side(ada, bert, "meet at C") fails :no_meeting
  expect side_by_side(ada, "1,0,north 1,0,north", "meet at B") fails :no_meeting
  expect side_by_side("{ada} 0,0,east", "{bert} 1,0,west", "meet at B") fails :seen
}

test "it's no meeting to see each other across a room, over a corner or with a sidelong look" {
  (rows, ada, bert) = each(
    (["A.B", "..."], "0,0,north 0,0,east", "2,0,north 2,0,west"),
    (["A..", ".B."], "0,0,northeast 0,0,southeast", "1,1,southwest 1,1,northwest"),
    (["AB.", "..."], "0,0,north 0,0,northeast", "1,0,north 1,0,west"),
  )

  expect Show.new(
    scene_of(rows, ending: "meet at A"),
    part_of(ada),
    part_of(bert),
  ) fails :no_meeting
}

// The ticks on which an errand of 2 ticks may begin, with this cue on one that has ticks 4 to 7.
fn starts_that_keep(cue: Str, is_adas: Bool) -> List<Int> {
  (cued, named) = ("nod at X for 2 {cue}", "sing at X for 4")
  (hers, his) = if is_adas { (cued[..], named) } else { (named, cued[..]) }
  scene = scene_of(["A#B"], ada: [hers.replace("X", "A")], bert: [his.replace("X", "B")])
  List.filled_by(12, tick => tick + 1).filter(start => {
    ada = part_of("0,0,west ".repeat(14), [if is_adas { start } else { 4 }])
    bert = part_of("2,0,east ".repeat(14), [if is_adas { 4 } else { start }])
    _ = Show.new(scene, ada, bert) catch breach {
      expect breach == :cue_missed
      return false
    }

    true
  })
}

test "refuses a cue of either neighbor that's missed by so much as a tick" {
  is_adas = each(true, false)
  expect starts_that_keep("after \"sing\"", is_adas) == [8, 9, 10, 11, 12]
  expect starts_that_keep("after \"sing\" within 3", is_adas) == [8, 9, 10]
  expect starts_that_keep("during \"sing\"", is_adas) == [4, 5, 6]
}
